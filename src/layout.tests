const glossary: List<Term> = [
  Term { name: "Bibliography", explanation: "A list of all that you cite." },
  Term { name: "cite", explanation: "To cite is to name a source.", forms: ["citation"] },
  Term { name: "source", explanation: "A book or a site." },
  Term { name: "viva", explanation: "A spoken exam." },
  Term { name: "rubric" },
]

fn laid_out(texts: [Text], listed: [Term]) -> List<Block> {
  lay_out("Essay", texts.map(text => Passage { text }), listed)
}

test "a term is explained once, just before it's needed, and after those that its explanation uses" {
  blocks = laid_out(["Pick a topic.", "Add a bibliography.", "Check each citation."], glossary)
  expect blocks.map(block => block.wording()) == [
    "Essay",
    "Pick a topic.",
    "source: A book or a site.",
    "cite: To cite is to name a source.",
    "Bibliography: A list of all that you cite.",
    "Add a bibliography.",
    "Check each citation.",
  ]
  expect used_too_soon(blocks, finder_for(glossary)).is_empty()
  expect used_too_soon(blocks.reversed(), finder_for(glossary)).keys()
    == ["cite", "bibliography", "source"]
}

test "a term comes too soon if it has no explanation, or is in the title" {
  blocks = lay_out("Viva", [Passage { text: "Read the viva's rubric." }], glossary)
  expect used_too_soon(blocks, finder_for(glossary)).keys() == ["viva", "rubric"]
}

type Word = alpha | beta | gamma | delta

fn sentence(words: [Word]) -> Text { "See {words.map(word => word.name).join(", ")}." }

test "an order is found whenever there is one" (entries: [(Word, List<Word>)], used: [Word]) {
  needs = Map.of(entries, ((word, others)) => (word, others.filter(other => other != word)))

  // A word can be learned once all those in its explanation have been.
  var learned = Set<Word>()
  for _ in Word.all {
    for word, others in needs {
      if others.all(other => learned.has(other)) { learned.add(word) }
    }
  }

  listed = Word.all.map(word => Term {
    name: word.name,
    explanation: needs.get(word).map(others => sentence(Set.of(others).keys())),
  })

  blocks = laid_out(used.map(word => sentence([word])), listed)
  expect used_too_soon(blocks, finder_for(listed)).is_empty() == used.all(word => learned.has(word))
}

test "two spellings of a term that are both listed don't wait for each other" {
  listed = [
    Term { name: "co-author", explanation: "Who writes with you." },
    Term { name: "coauthor", explanation: "Who writes with you." },
  ]
  blocks = laid_out(["Ask your coauthors.", "Thank each co-author."], listed)
  expect blocks.filter_map(block => block.explains()) == ["coauthor", "co author"]
  expect used_too_soon(blocks, finder_for(listed)).is_empty()
}

test "a term and its plural that are both listed don't wait for each other" {
  listed = [
    Term { name: "mean", explanation: "The average." },
    Term { name: "means", explanation: "A way to do it." },
  ]
  blocks = laid_out(["Give the mean.", "Use any means."], listed)
  expect used_too_soon(blocks, finder_for(listed)).is_empty()
}

test "a term that's listed in the plural is explained before its singular" {
  listed = [Term { name: "criteria", explanation: "What it's judged by." }]
  expect laid_out(["Meet each criterion."], listed).filter_map(it => it.explains()) == ["criteria"]
}

const plurals: List<(Text, Text)> = [
  ("citation", "citations"),
  ("study", "studies"),
  ("movie", "movies"),
  ("approach", "approaches"),
  ("niche", "niches"),
  ("bias", "biases"),
  ("quiz", "quizzes"),
  ("API", "APIs"),
  ("CPU", "CPUs"),
  ("veto", "vetoes"),
  ("criterion", "criteria"),
  ("phenomenon", "phenomena"),
  ("datum", "data"),
  ("hypothesis", "hypotheses"),
  ("matrix", "matrices"),
  ("index", "indices"),
  ("stimulus", "stimuli"),
  ("formula", "formulae"),
  ("null hypothesis", "null hypotheses"),
]

test "a word in either number is explained first, whichever numbers are listed" {
  (one, many) = each(plurals)
  names: List<Text> = each([one], [many], [one, many], [many, one])
  listed = names.map(name => Term { name, explanation: "Hard." })
  blocks = laid_out(["See {each(one, many)}."], listed)
  expect blocks[1] is :explanation(_) and used_too_soon(blocks, finder_for(listed)).is_empty()
}

// Each row has ways to write one term. The first few may be listed, and all may be used.
const writings: List<(Int, Str)> = [
  (3, "précis|precis|pre\u{301}cis|PRÉCIS|prècis"),
  (3, "résumé|resume|resumé|résumés|resumes"),
  (2, "cliché|cliche|clichés|clichéd|cliched"),
  (2, "naïve Bayes|naive Bayes|naïve-Bayes"),
  (2, "Ångström|Angstrom|ångströms"),
  (2, "smørrebrød|smorrebrod"),
  (2, "et al.|et al|Et Al"),
  (2, "e.g.|e.g"),
  (4, "éd.|éd|ed.|ed"),
  (1, "standard deviation (SD)|standard deviation|standard-deviations|SD|SDs|SD (of it)"),
  (2, "f() (call)|f() [call]|f()|calls"),
  (2, "résumé (CV)|resume (CV).|résumé|resumes|CV"),
  (1, "ibidem (ibid.)|ibidem|ibid.|ibid"),
]

fn explained(texts: [Text], names: [Str]) -> List<Text> {
  listed = names.map(name => Term { name, explanation: "Hard." })
  blocks = laid_out(texts, listed)
  expect used_too_soon(blocks, finder_for(listed)).is_empty()
  blocks.filter_map(block => if block is :explanation(it) { it.term } else { none })
}

test "a term is explained once, as it's listed, whichever way it's listed and used" {
  (listable, row) = each(writings)
  ways = row.split('|').list()
  (name, used) = (each(ways[..listable]), each(ways))
  expect explained(["See {used} here.", "{used}"], [name]) == ["{name}"]
}

test "a spelling that's listed stands only for itself" {
  names: List<Str> = each(
    ["résumé", "resume", "resumé"],
    ["et al.", "et al"],
    ["éd.", "éd", "ed.", "ed"],
    ["standard deviation (SD)", "social distance (SD)", "SD (standard deviation)"],
    ["mean (statistics)", "mode (statistics)"],
    ["mean (arithmetic mean)", "mean (geometric mean)", "means (money)"],
  )
  name = each(names)
  expect explained(["See {name} here."], each(names, names.reversed())) == ["{name}"]
}

test "a use that may be either of two terms gets both, unless it's plainly one" {
  (names, text, expected): (List<Str>, Text, List<Text>) = each(
    (["résumé", "resume"], "See resumé.", ["résumé", "resume"]),
    (["résumé", "resume"], "See résumés.", ["résumé"]),
    (["art.", "art"], "Study art. Then rest.", ["art", "art."]),
    (["mean (average)", "mean (unkind)"], "See the mean.", ["mean (average)", "mean (unkind)"]),
    (["standard deviation (SD)", "SD"], "See the SDs.", ["SD"]),
    (["GP", "positioning (GPS)"], "Use GPS.", ["GP", "positioning (GPS)"]),
    (["standard error (SE)", "error (E)"], "See SE.", ["error (E)", "standard error (SE)"]),
  )
  expect explained([text], names) == expected
}

test "only words in brackets after a space are a part of their own" {
  (name, text) = each(
    ("O(n)", "Let n be O."),
    ("(a) x", "Let a be x."),
    ("full stop (.)", "End it."),
    ("x≠y", "Let x=y."),
  )
  expect explained([text], [name]) == []
}

type Picks = List<u8> where it.size <= 6

test "spellings of a term that are listed together never wait for each other" (
  row: u8,
  picks: Picks,
) {
  ways = writings[row % writings.size].1.split('|').list()
  names = Map.of(picks.map(it => ways[it % ways.size]), name => (key(name), name)).values()

  for name in names { expect explained(["See {name} here."], names).has(name) }
}
