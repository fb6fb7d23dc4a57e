// The plain English grammar that the readers share.
import ./numbers
import ./tokens { Tokens, word_set }

// The position after a hyphen that touches the last token, and otherwise the same position.
pub fn after_hyphen(tokens: Tokens, at: Int) -> Int {
  if tokens.is_joined(at) { tokens.skip(at, "-") } else { at }
}

// Whether this is a word, and is neither a number nor one that only holds a sentence together.
pub fn may_name_a_thing(tokens: Tokens, at: Int) -> Bool {
  tokens.kind(at) is some(:word)
    and not grammar_words.has(tokens.text(at))
    and numbers.whole(tokens, at) is none
}

const grammar_words: Set<Text> = word_set("""
  a an the this that these those each every any all both no not your their our its my you we they i
  it of in on at to for from by with without within into about as per than before after during
  between until over under and or but so if unless except when where which who while because then
  only is are was were be has have had do does will would can could may might must shall should
  max maximum min minimum approx approximately more less fewer plus using including excluding
  onward onwards please today tonight tomorrow
  """)

// The words that start an object, as in "under the table".
pub const determiners: List<Text> = [
  "a", "an", "the", "this", "that", "these", "those", "each", "every", "any", "all", "both", "your",
  "their", "our", "its", "my", "it",
]

pub const irregular_plurals: Map<Text, Text> = Map.of_pairs([
  ("children", "child"),
  ("men", "man"),
  ("women", "woman"),
  ("mice", "mouse"),
  ("teeth", "tooth"),
  ("feet", "foot"),
  ("criteria", "criterion"),
  ("phenomena", "phenomenon"),
  ("stimuli", "stimulus"),
  ("staff", "staff"),
])

pub fn is_plural(tokens: Tokens, at: Int) -> Bool {
  word = tokens.text(at)
  may_name_a_thing(tokens, at) and (irregular_plurals.has(word) or singular(word) is not none)
}

// Returns none unless the word looks like a regular plural.
pub fn singular(word: Str) -> Text? {
  if ["ss", "us", "is", "'s"].any(ending => word.ends_with(ending)) { return none }
  if word.strip_suffix("ies") is some(stem) { return "{stem}y" }
  takes_es = ["sses", "xes", "ches", "shes"].any(ending => word.ends_with(ending))
  word.strip_suffix(if takes_es { "es" } else { "s" })
}

// Whether this links two names or numbers, as in "A or B". A comma isn't listed, since one may come
// before these too, as in "A, B, or C".
pub fn is_joiner(word: Str) -> Bool { word is "and" | "or" | "to" | "-" | "/" | "&" }

// Whether this ends a sentence, as far as its limits and values go.
pub fn ends_sentence(word: Str) -> Bool { word is "." | ";" | "!" | "?" | "\n" }

pub type Side = before | after

// The words that set one time against another after a length of time, as in "2 days early".
//
// One with no `side` doesn't say which time comes first, so it can't be turned around. After one
// that `takes_limit`, the limit in "2 drafts a week or more before it" is for the week. The rest
// leave it to the drafts. Most of them may start a phrase of their own, as "following the guide"
// does.
pub table GapWord | side: Side? | takes_limit: Bool {
  before          | :before     | true
  early           | :before     | true
  earlier         | :before     | true
  ahead           | :before     | true
  advance         | :before     | true
  prior           | :before     | false
  preceding       | :before     | false
  sooner          | :before     | false
  beforehand      | :before     | false
  after           | :after      | true
  late            | :after      | true
  later           | :after      | true
  following       | :after      | false
  past            | :after      | false
  afterwards      | :after      | false
  apart           | none        | true
  ago             | none        | true
  from            | none        | true
}
