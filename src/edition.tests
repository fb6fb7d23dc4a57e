// What may be published, when the original is one requirement that's marked whole.
import error
import ./assignment { Draft, Passage, Term }
import ./verdicts {
  can_publish, drafted, fill, findings_for, findings_in, first_mistake, linked, reworded, set_as,
}

test "a limit after a quantity stays with it" {
  (slides, articles) = ("Use 10 slides or fewer.", "Cite 8 journal articles or more.")
  expect not can_publish(slides, each("Use 10 slides or more.", "Use 10 slides."))
  expect can_publish(slides, each("Use at most 10 slides.", "Use 10 slides maximum."))
  expect set_as(slides).mark("Use 10 slides") fails error.Error { status: 409, .. }

  expect can_publish(articles, "Cite at least eight journal articles.")
  expect not can_publish(articles, "Cite 8 journal articles or fewer.")
  expect not can_publish("Cite 8 academic sources or more.", "Cite 8 academic sources or fewer.")
  expect can_publish("Score 40% or over.", "Score at least 40%.")
  expect not can_publish("Score 40% or over.", "Score 40% or under.")
}

const counted: List<Text> = [
  "10 pages",
  "ten slides",
  "1 slide",
  "40%",
  "£5",
  "8 journal articles",
  "3 sports stories",
  "4 children",
  "6 recent peer-reviewed academic journal articles",
  "500 words of prose",
  "8 articles from journals",
  "3 photos on each slide",
  "7 books or articles",
  "8 A4 posters",
  "two 500-word essays",
  "3 daily posts",
  "3 of these questions",
  "3 of the questions",
  "8 slides with pictures",
  "8 articles about war",
  "10 hours a week",
  "3 comments per week",
]

test "a limit means the same on either side of a quantity, whatever is counted" {
  (quantity, rest) = (each(counted), each(".", " in total.", " covering it.", ""))
  (ahead, behind) = ("Use _ {quantity}{rest}", "Use {quantity} _{rest}")
  expect first_mistake([
    ["Use {quantity}{rest}"],
    fill(ahead, ["at least"]) + fill(behind, ["or more", "or over", "minimum", "(or more)"]),
    fill(ahead, ["at most"]) + fill(behind, ["or fewer", "or under", "maximum", "(maximum)"]),
    fill(ahead, ["more than"]),
  ]) is none
}

test "an abbreviated limit stays with its value" {
  shortest = "Write min. 2,000 words."
  expect not can_publish(shortest, each("Write 2,000 words.", "Write max. 2,000 words."))
  expect can_publish(shortest, each("Write at least 2,000 words.", "Write 2,000 words min."))
  expect set_as(shortest).mark("2,000 words") fails error.Error { status: 409, .. }
  expect first_mistake([
    ["Plan: max. 500 words. Essay: 900 words.", "Plan: 500 words max. Essay: 900 words."],
    ["Plan: 500 words. Essay: max. 900 words."],
    [
      "Write 2 essays (max. 500 words).",
      "Write 2 essays, max. 500 words.",
      "2 essays of ≤500 words",
    ],
    ["Write 2 essays max. 500 words is enough.", "Write at most 2 essays of 500 words."],
    ["Talk for 10 min.", "Talk for 10 minutes."],
    ["Talk for min. 10 min.", "Talk for 10 min min.", "Talk for 10+ min.", "10 or more min"],
    ["Talk for 10 or fewer min.", "Talk for max. 10 min."],
  ]) is none
}

// Each row has the ways to put one limit before a quantity, and then after it.
const limit_wordings: List<(Str, Str)> = [
  (
    "min.|min|Min:|a min. of|at the very least|upwards of|no shorter than|a lower limit of|⩾|≧",
    "min|min.|(min.)|at the very least|and up|or upwards|(lower limit)",
  ),
  (
    "max.|max|a max. of|at the most|no greater than|not to exceed|a limit of|capped at|upto|⩽|≦",
    "max|(max.)|at the very most|(upper limit)",
  ),
  ("in excess of|higher than|larger than", ""),
  ("lower than|smaller than", ""),
  ("approx.|approx|circa|ca.|in the region of|≈", "approx.|(approximately)|or thereabouts"),
]

test "each wording of a limit matches the plain one, and no other" {
  (row, quantity) = (each(0..5), each("2,000 words", "8 slides", "1 slide", "£5", "10 min"))
  (ahead, behind) = limit_wordings[row]
  originals = fill("Use _ {quantity}.", ahead.split('|').list())
    + fill("Use {quantity} _.", behind.split('|').filter(it => it != ""))
  for at, plain in ["at least", "at most", "more than", "less than", "about", ""] {
    passage = "Use {plain} {quantity}."
    expect originals.filter(it => can_publish(it, passage) != (at == row)) == []
  }
}

test "a limit can't be turned around, even where it's unclear what it limits" {
  frame = each(
    "Get a grade B or _.",
    "Get a 2:1 or _.",
    "Work at level 5 or _.",
    "Cite 3 papers that are on the list, or _.",
    "Write 3 to 5 pages or _.",
    "Write about 5 pages or _.",
  )
  (low, high) = each(("less", "more"), ("below", "above"), ("under", "over"), ("smaller", "larger"))
  expect first_mistake([fill(frame, [low]), fill(frame, [high])]) is none
}

test "a limit on a date stays with it" {
  expect not can_publish("Submit on 3 May or earlier.", "Submit on 3 May or later.")
  expect not can_publish("Submit on or after 3 May.", "Submit after 3 May.")

  since = "Use sources published since 2015."
  expect can_publish(since, "Use sources {each("from 2015 or later", "from 2015 onwards")}.")
  for wrong in ["published in 2015", "published after 2015", "from 2015 or earlier"] {
    expect not can_publish(since, "Use sources {wrong}.")
  }

  deadline = "Submit by 3 May."
  expect can_publish(deadline, each("Hand it in on 3 May or earlier.", "Hand it in on 3 May."))
  expect findings_for(deadline, "Hand it in on 3 May or earlier.") == []
  expect findings_for(deadline, "Hand it in on 3 May.") == ["word_dropped? by"]
  expect not can_publish(deadline, each("Hand it in from 3 May.", "Hand it in on 3 May or later."))
  early = "Submit {each("ahead of", "in advance of", "sooner than")} 3 May."
  expect can_publish(early, "Submit before 3 May.") and not can_publish(early, "Submit on 3 May.")
  expect can_publish("Attend from 3 to 5 May.", "Come between 3 and 5 May.")
}

const times: List<Text> = [
  "3 May",
  "the third of May 2027",
  "2027-05-03",
  "03/04/2027",
  "May",
  "Friday",
  "Friday 3 May",
  "5pm",
  "17:30",
  "5:30",
  "5 o'clock",
  "noon",
  "5pm on Friday",
  "3 May at 5pm",
  "5pm GMT",
  "2015",
  "the year 2015",
  "week 3",
  "tomorrow",
  "next week",
  "next Monday",
  "the end of March",
  "the 3rd",
]

test "a limit means the same on either side of a date, a time or a year" {
  (time, rest) = (each(times), each(".", " in the lab.", ""))
  (ahead, behind) = ("Work _ {time}{rest}", "Work on {time} _{rest}")
  expect first_mistake([
    fill(ahead, ["since", "from", "on or after"])
      + fill(behind, ["onwards", "or later"])
      + ["Work from {time} onwards{rest}"],

    // Losing "by" is only a warning.
    fill(ahead, ["on", "by"])
      + fill(behind, ["or earlier"])
      + ["Work from {time} or earlier{rest}"],
    fill(ahead, ["after"]),
    fill(ahead, ["before"]),
  ]) is none

  expect findings_for("Work by {time}.", "Work on {time} or earlier.") == []
  expect findings_for("Work on {time} or earlier.", "Work on {time}.")
    == ["word_dropped? or earlier"]
}

test "a limit on a time can't be turned around, however it's put" {
  (early, late) = each(
    ("on 3 May or before", "on 3 May or after"),
    ("on 3 May at the latest", "on 3 May at the earliest"),
    ("in 2015 and earlier", "in 2015 and later"),
    ("on exam day or earlier", "on exam day or later"),
    ("in version 3 or earlier", "in version 3 or later"),
  )
  expect first_mistake([["Do it {early}."], ["Do it {late}."]]) is none
}

test "a part that's named by a letter or a numeral is kept" {
  expect not can_publish("Answer Section A.", each("Answer Section B.", "Answer the questions."))
  expect can_publish("Read Part II.", "Read part 2.")
  expect not can_publish("Read Part II.", "Read Part III.")
  expect can_publish("Answer question 2(a).", "Do question 2a.")
  expect not can_publish("Answer question 2(a).", "Do question 2(b).")
  expect can_publish("Give each section a heading.", "Add headings.")
}

// Each list has the ways to write one part's name.
const part_names: List<List<Str>> = [
  ["A"],
  ["B"],
  ["C"],
  ["L"],
  ["100"],
  ["50"],
  ["I", "1"],
  ["II", "2"],
  ["IV", "4"],
  ["V", "5"],
  ["VI", "6"],
  ["X", "10"],
  ["XIX", "19"],
  ["IIX"],
  ["VIII", "8"],
  ["2(a)", "2a", "2 (a)", "II(a)", "IIa"],
  ["2(b)", "2b"],
  ["2(b)(i)", "2b(i)"],
  ["2(b)(ii)"],
]

const part_frames: List<Str> = [
  "Answer Section _.",
  "Do part _ in full.",
  "Question _ is for everyone.",
  "See Appendix _",
  "Answer questions G and _.",
  "Answer Part G or _.",
  "Answer Parts G, H and _.",
  "Read Act _.",
  "Read chapters XX-_.",
  "Take Option _, then stop.",
]

test "a part matches only the other ways to write its name" {
  (frame, first) = (each(part_frames), each(0..part_names.size))
  names = List.filled_by(5, at => part_names[(first + at) % part_names.size])
  expect first_mistake(names.map(it => fill(frame, it))) is none
}

test "a bracketed letter is kept with its number, even where that isn't repeated or labelled" {
  expect first_mistake([
    ["Do questions 2(a) and (b).", "Do questions 2a and 2b.", "Do question 2a and question 2(b)."],
    ["Do questions 2(a) and (c).", "Do question 2(a) and 2(c)."],
    ["Do part (a).", "Do Part A."],
    ["Do part (b)."],
    ["Do 2(a).", "Do 2a."],
    ["Do 2(b).", "Do 2b."],
    ["Do Q2(a).", "Do Q2a."],
    ["Do Q2(b)."],
  ]) is none
}

test "a quantity keeps its whole unit" {
  expect not can_publish("Use 5 mg/ml.", each("Use 5 mg/l.", "Use 5 mg."))
  expect can_publish("Use 5 mg/ml.", "Use 5 mg per ml.")
  expect not can_publish("Survey 5 square metres.", "Survey 5 metres.")
  expect can_publish("You lose 5% per day.", "You lose 5% each day.")
}

// Each list has the ways to write one unit.
const unit_names: List<List<Str>> = [
  ["mg", "milligrams"],
  ["mg/ml", "mg per ml", "milligrams per millilitre"],
  ["mg/l", "mg per litre", "mg of salt per litre"],
  ["mg/dl", "mg per dl"],
  ["g/l"],
  ["mg/kg"],
  ["mg/kg/day", "mg per kg per day"],
  ["mg/kg/ml"],
  ["mg/m²", "mg per square m"],
  ["mg/m³", "mg per cubic m"],
  ["mol"],
  ["mol/l", "mol per litre"],
  ["mol/ml"],
  ["m"],
  ["m/s"],
  ["metres"],
  ["square metres", "sq meters", "full square metres"],
  ["cubic metres"],
  ["square cm", "cm²"],
  ["cubic cm", "cm³"],
  ["miles"],
  ["square miles"],
  ["square feet", "square foot"],
  ["square inches"],
  ["plants"],
  ["plants per acre"],
  ["plants per square metre"],
]

const unit_frames: List<Str> = [
  "Use 5 _.",
  "Use five _ in the lab.",
  "Use 5 to 10 _.",
  "Use 5 _ or more.",
  "Use 5 or more _.",
]

test "a unit matches only the other ways to write all of it" {
  (frame, first) = (each(unit_frames), each(0..unit_names.size))
  names = List.filled_by(5, at => unit_names[(first + at) % unit_names.size])
  expect first_mistake(names.map(it => fill(frame, it))) is none
}

test "an area or a volume isn't converted as if it were a length" {
  frame = each("Use _ square #.", "Use _ cubic #.", "Use _ #².", "Use 1 g per _ square #.")
  expect not can_publish(
    frame.replace("_", "5").replace("#", "cm"),
    frame.replace("_", "50").replace("#", "mm"),
  )
}

test "an ending or a hyphen doesn't hide a term" {
  var assignment = reworded("Present it neatly.", "Check the formatting with your coauthor.")
  for name in ["format", "co-author"] { assignment.list_term(Term { name }) }
  expect findings_in(assignment) == ["no_explanation: format", "no_explanation: co author"]
  expect approve(assignment, Moment.epoch()) is none

  assignment.list_term(Term { name: "format", explanation: "How it looks." })
  assignment.list_term(Term { name: "co-author", explanation: "Who writes with you." })
  expect approve(assignment, Moment.epoch()) is some(edition)
    and edition.blocks.map(block => block.wording()) == [
      "Essay",
      "format: How it looks.",
      "co-author: Who writes with you.",
      "Check the formatting with your coauthor.",
    ]
}

test "saying a thing less often is a warning" {
  bans = "Do not use Wikipedia and do not use AI tools."
  expect can_publish(bans, "Do not use Wikipedia. Use AI tools.")
  expect findings_for(bans, "Do not use Wikipedia. Use AI tools.") == ["said_less? not"]
  expect findings_in(
    drafted([bans], linked("Do not use Wikipedia.") + linked("Never use AI tools."))
  ) == []

  lengths = "Write 500 words on Hamlet and 500 words on Lear."
  expect can_publish(lengths, "Write 500 words on Hamlet and Lear.")
  expect findings_for(lengths, "Write 500 words on Hamlet and Lear.") == ["said_less? 500 words"]
}

test "a number keeps a unit that doesn't come straight after it" {
  expect not can_publish("You get 2 more days.", "You get 2 more weeks.")
  expect not can_publish("You have five (5) days.", "You have five (5) weeks.")
  expect can_publish("You have five (5) days.", "You have 5 days.")
  expect not can_publish("Answer 3 of the questions.", "Answer 3 of the sections.")
}

// What people write between a number and what it counts.
const fillers: List<Str> = [
  "3 _",
  "3 more _",
  "3 plus _",
  "3 or so _",
  "three (3) _",
  "3 (three) _",
  "3 - _",
  "3—_",
  "**3** _",
  "3 *_*",
  "3 “_”",
  "3 of the _",
  "3 of your own _",
  "3 (full) _",
  "3 typed, double-spaced _",
  "3 clear and concise _",
  "3 neatly typed double-spaced A4 _",
]

test "what's counted can't be changed, whatever stands between it and its number" {
  frame = each("Use #.", "You get at least # in total.").replace("#", each(fillers))
  names: List<Str> = ["days", "weeks", "pages", "words", "slides", "essays"]
  expect first_mistake(names.map(name => fill(frame, [name]))) is none
}

test "a limit between a number and its unit stays" {
  expect first_mistake([
    ["Use 500 words.", "Use 500 words plus notes."],
    ["Use 500 plus words.", "Use 500+ words.", "Use at least 500 words."],
    ["Use 500 or so words.", "Use about 500 words."],
  ]) is none
}

test "one of a thing can't become one of another" {
  expect not can_publish("Write one short paragraph.", "Write one short sentence.")
  expect not can_publish("Write 1 paragraph giving results.", "Write 1 sentence giving results.")
  expect not can_publish("Ask 5 young children.", "Ask 5 young men.")
}

test "what's counted is found without a plural to mark it" {
  frame = each(
    "Write one short _.",
    "Write 1 _ giving results.",
    "Write one _ based on sources.",
    "Write one neatly typed _.",
    "Write one short opening _.",
    "Write one thoughtful _.",
    "Write one of the essay _s.",
    "Write a 5-_ essay covering themes.",
  )
  names: List<Str> = ["paragraph", "sentence", "reply", "heading", "page", "word"]
  expect first_mistake(names.map(name => fill(frame, [name]))) is none
  expect first_mistake(["men", "women", "children", "staff"].map(it => ["Ask 5 young {it}."]))
    is none
}

test "one of a thing may still be described in other words" {
  expect first_mistake([
    ["Write one short paragraph.", "Write 1 paragraph giving results.", "Write 1 paragraph."],
    ["Write a 5-paragraph essay covering themes.", "Write 5 paragraphs."],
  ]) is none
}

test "a unit can't become another that's written much like it" {
  expect not can_publish("You have 5 teaching weeks.", "You have 35 days.")
  expect not can_publish("Use 5 kilowatt hours.", "Use 5 megawatt hours.")
  expect not can_publish("Use a 5 mM solution.", "Use a 5 mm solution.")
  expect not can_publish("Spend ¥500.", "Spend ₹500.")
}

// Each row has amounts that differ only in one word, sign or capital of their unit. Those between
// the same pair of bars are equal.
const near_units: List<Str> = [
  "5 weeks, 5 full weeks, 35 days, 5 calendar weeks|5 teaching weeks|35 teaching days|5 term weeks",
  "5 days|5 working days, 5 full working days, a 5-working-day wait|5 school days",
  "1 week|1 teaching week|1 reading week",
  "5 hours|5 working hours|5 kilowatt hours, 5 kilowatt-hours|5 megawatt hours",
  "5 miles|5 nautical miles|5 ounces|5 fluid ounces|5 years|5 light years",
  "5 degrees|5 degrees centigrade, 5 °C|5 degrees Kelvin, 5 °K, 5 kelvin",
  "5 mm, 5 millimetres|5 mM|5 Mm|5 mg|5 Mg|5 ml, 5 mL|5 ML",
  "5 MB, 5 megabytes|5 Mb|5 g|5 G|5 h|5 H",
  "5 mPa|5 MPa|5 mWh|5 MWh|5 mHz|5 MHz|5 Mbps|5 MBps",
  "5|5‰|5′|5\u{2033}|5¢|¥5, 5¥|₹5|£5, GBP 5, 5 GBP|-£5",
  "5|$5|US$5, USD 5, 5 USD|A$5|AUD 5|CHF 5|€5, EUR 5",
]

test "each word, sign and capital that tells two units apart is kept" {
  (row, frame) = (each(near_units), each("Use _.", "Use at most _ in all."))
  expect first_mistake(row.split('|').map(same => fill(frame, same.split_text(", ").list())))
    is none
}

test "both ends of a range share its thousand" {
  length = "Write between two and three thousand words."
  expect not can_publish(length, "Write 2 to 3,000 words.")
  expect can_publish(length, "Write 2,000 to 3,000 words.")
}

test "a range or a choice in words has the values that it has in figures" {
  frame =
    each("Use _ to # words.", "Use between _ and # slides.", "Use _ or # days.", "Use £_ to £#.")
  (word, scale) = each(
    ("dozen", 12),
    ("hundred", 100),
    ("thousand", 1_000),
    ("hundred thousand", 100_000),
    ("million", 1_000_000),
    ("trillion", 1_000_000_000_000),
  )
  meanings: List<List<(Text, Text)>> = [
    [("two", "three {word}"), ("two {word}", "three {word}"), ("{2 * scale}", "{3 * scale}")],
    [("2", "{3 * scale}")],
    [("2", "3")],

    // With the scale, this range would run backwards.
    [("500", "one {word}"), ("500", "{scale}")],
  ]
  expect first_mistake(
    meanings.map(pairs => pairs.map(it => frame.replace("_", it.0).replace("#", it.1)))
  ) is none
}

test "a deadline with no number in it can't be moved" {
  expect not can_publish("Submit in Spring 2027.", "Submit in Autumn 2027.")
  expect not can_publish("Submit by the end of term.", "Submit by the start of term.")
  expect not can_publish("Submit the following week.", "Submit the following day.")
  expect can_publish("Submit the following day.", "Hand it in the next day.")
  expect not can_publish("Submit at 5pm ET.", "Submit at 5pm PT.")
}

// Each row has times that a student would tell apart. Those between the same bars are equal.
const distinct_times: List<Str> = [
  "in spring|in summer|in autumn, in the fall|in winter|at Easter|at Christmas|soon",
  "in Spring 2027|in Autumn 2027, in Fall 2027|in 2027",
  "in Michaelmas term|in Hilary term|in Lent term|in Trinity term|in the spring term|in term",
  "at Easter, by Easter|from Easter|before Easter|after Easter",
  "by the end of term|by the start of term, by the beginning of the term|by the end of the week",
  "by the end of the day|by the end of the month|by the end of the year|by the end of the module",
  "the following day, the next day|the following week|the previous day|the same day",
  "next term|last term|next semester|this semester|yesterday|at the weekend|soon",
  "the day before it|the week before it|the day after it|before it",
  "last Friday|this Friday|next Friday, the following Friday|the previous Friday",
  "every other day|every other week|every week|fortnightly|annually, yearly, every year|termly",
  "in a few days|in a few weeks|in a couple of days, in 2 days|in a couple of weeks",
  "in a full day, in a day|in a whole week|in a teaching week, in 1 teaching week|soon",
  "once, 1 time|twice|thrice, 3 times|once you finish",
  "at 5pm|at 5pm ET|at 5pm PT, at 17:00 (PT)|at 5pm AEST|at 5pm Eastern|at 5pm Pacific",
  "at 5pm|at 5pm UK time|at 5pm local time|at 5pm New York time|at 5pm New Delhi time",
  "at 5pm New York time or later, from 5pm New York time|at 5pm New York time",
]

test "a time in words matches only the other ways to say it" {
  (row, frame) = (each(distinct_times), each("Send it _.", "Send it _, on paper."))
  expect first_mistake(row.split('|').map(same => fill(frame, same.split_text(", ").list())))
    is none
}

test "the same words are free to go where they aren't times" {
  text = each(
    "Stretch the spring and let it fall.",
    "Define the following terms.",
    "Say what this term means.",
    "Once you finish, send it all at once.",
    "Discuss the Trinity.",
    "Describe the day that you recall best.",
  )
  expect facts_in(text).all((fact, _) => fact is not :value(_, _))
}

test "a part in lower case, a grade and a plan are kept" {
  expect not can_publish("Answer section b.", "Answer section c.")
  expect not can_publish("Get at least a grade B.", "Get at least a grade C.")
  expect not can_publish("Get a grade B and above.", "Get a grade B.")
  expect not can_publish("Read sections 3.1 and 3.10.", "Read sections 3.1 and 3.1.")
}

test "a part is kept whatever its case, its label or its place in a list" {
  (frame, names) = each(
    ("Answer section _.", "B, b|C, c|II, ii, 2|III, iii, 3|IV, iv, 4|A"),
    ("Do part _ in full.", "B, b|C, c|II, ii, 2|III, iii, 3|IX, ix, 9"),
    ("Do parts b and _.", "C, c|D, d"),
    ("Get at least a grade _.", "A|B|C|D"),
    ("Get a grade _ or above.", "A|B|C|D"),
    ("Follow Plan _.", "A|B|C"),
    ("Answer _.", "(a)|(b)|(ii)|(iii)"),
    ("Read sections 3.2 and _.", "3.1|3.10|3.100"),
    ("Use version _.", "3.1|3.10"),
  )
  expect first_mistake(names.split('|').map(same => fill(frame, same.split_text(", ").list())))
    is none
}

test "a ban can't be dropped, however it's typed or worded" {
  expect not can_publish("Don\u{2bc}t use AI.", "Use AI.")
  expect not can_publish("Refrain from using AI.", "Use AI.")
  expect not can_publish("Write 500 words, exclusive of notes.", "Write 500 words with notes.")
}

const apostrophes: List<Str> = ["'", "’", "‘", "\u{2bc}", "\u{b4}", "`", "\u{2032}", "\u{ff07}"]

test "an apostrophe's style hides neither a ban nor a term" {
  mark = each(apostrophes)
  ban = "{each("Don", "You mustn", "You can")}{mark}t use AI."
  expect can_publish(ban, "Do not use AI.") and not can_publish(ban, "Use AI.")

  var assignment = reworded("Read it.", "Read the rubric{mark}s notes.")
  assignment.list_term(Term { name: "rubric" })
  expect approve(assignment, Moment.epoch()) is none
}

// These come from how people write, and not from the reader's tables.
test "each wording of a ban or an exception matches the plain one, and no other" {
  expect first_mistake([
    ["Use AI.", "Save your work.", "Use a bar chart."],
    fill("_ AI.", ["Do not use", "Dont use", "Refrain from", "Exclude", "Omit", "Leave out"])
      + fill("AI is _.", ["banned", "barred", "disallowed", "unacceptable", "ruled out"])
      + ["Count it exclusive of AI."],
    fill("Attend _ illness.", ["except for", "barring", "save for", "aside from", "excepting"])
      + fill("Attend _ ill.", ["unless", "save when", "save where"]),
  ]) is none
}

test "a hidden mark can't show a value backwards" {
  // A student sees "Read 12 pages."
  expect not can_publish("Read 21 pages.", "Read \u{202e}21\u{202c} pages.")
}

type Spot = title | passage | term_name | explanation

test "a mark that runs right to left holds an edition back, wherever a student would meet it" {
  (mark, is_harmless) = each(
    ("\u{61c}", false),
    ("\u{200f}", false),
    ("\u{202b}", false),
    ("\u{202e}", false),
    ("\u{2067}", false),
    ("\u{2068}", false),
    ("\u{200e}", true),
    ("\u{ad}", true),
  )
  var assignment = reworded("Add a rubric.", "Add a rubric.")
  assignment.list_term(Term { name: "rubric", explanation: "A guide." })
  match each(Spot.all) {
    :title => assignment.draft.title = "{mark}Essay"
    :passage => assignment.draft.passages[0].text = "Add {mark}a rubric."
    :term_name => assignment.terms[0].name = "rub{mark}ric"
    :explanation => assignment.terms[0].explanation = "A guide.{mark}"
  }

  expect (approve(assignment, Moment.epoch()) is not none) == is_harmless
}

test "ordinary words after a value don't become part of it" {
  (original, plain) = each(
    ("Answer one of the following:", "Do one of these:"),
    ("Choose one topic listed below.", "Pick 1 topic."),
    ("Submit one copy online.", "Hand in 1 copy. Do it online."),
    ("Write one essay analysing poetry.", "Write 1 essay about poems."),
    ("Submit by 5pm allowing time to print.", "Hand it in by 5pm."),
  )
  expect can_publish(original, plain)
}

expect not can_publish("Wait 1 university working day.", "Wait 1 university working week.")

test "a page can't become a paragraph" {
  page = "Write a page on your method."
  expect not can_publish(page, "Write a paragraph on your method.")
  expect findings_for(page, "Write a paragraph on your method.")
    == ["lost: a page", "made_up: a paragraph"]
  expect findings_for(page, "Write about your method.") == ["lost: a page"]
  expect findings_for(page, "Write 1 page on your method.") == []
  expect can_publish("Write one page.", "Write a page.")

  short = "Write at most a short paragraph."
  expect can_publish(short, "Write up to 1 paragraph.")
  expect not can_publish(short, "Write at most a short sentence.")
  expect can_publish("Write a page and a half.", "Write 1.5 pages.")
  expect not can_publish("Walk a mile.", "Walk a kilometre.")

  expect can_publish("Add a page number.", "Number the pages.")
  expect can_publish("Write 300 words per page.", "Write 300 words a page.")
  expect can_publish("Write an essay.", "Write a piece.")
}

// Each is one amount, with its article, and its plural.
const amounts: List<(Str, Str)> = [
  ("a page", "pages"),
  ("a paragraph", "paragraphs"),
  ("a sentence", "sentences"),
  ("a slide", "slides"),
  ("a mile", "miles"),
  ("a nautical mile", "nautical miles"),
  ("a square mile", "square miles"),
  ("a kilometre", "km"),
  ("a micrometre", "micrometres"),
  ("an inch", "inches"),
  ("a foot", "feet"),
  ("a kg", "kilograms"),
  ("an ounce", "ounces"),
  ("a litre", "litres"),
  ("a gram per litre", "g/l"),
  ("a kilowatt", "kilowatts"),
  ("a kilowatt hour", "kilowatt hours"),
  ("a pound", "pounds"),
  ("a degree", "degrees"),
  ("a percentage point", "percentage points"),
  ("an hour", "hours"),
]

const amount_frames: List<Str> = [
  "Do _.",
  "_ is enough.",
  "Do _ on your method.",
  "Do _ explaining your method.",
  "Do _ covering: aims and methods.",
  "Do _ based on it.",
  "Do _ like mine.",
  "Do _ next week.",
  "Do _ two days before it.",
  "Make it _ long.",
  "Make 2 rods _ wide.",
  "Do 2 parts (_ each).",
  "Do 500 words and _.",
  "For task 1 do _.",
  "For essay 1 write _.",
  "In 2027 write _.",
  "For 10 marks give readers _.",
  "Give each of the 3 topics _.",
]

test "\"a\" is 1 of an amount, and no other number or amount, wherever it stands" {
  (frame, first) = (each(amount_frames), each(0..amounts.size))
  (one, many) = amounts[first]
  name = one.cut(' ').1 else panic("it has an article")
  expect first_mistake([
    fill(frame, [one, "one {name}", "1 {name}"]),
    fill(frame, ["2 {many}"]),
    fill(frame, [amounts[(first + 1) % amounts.size].0]),
    fill(frame, ["it"]),
  ]) is none
}

test "\"a\" still counts across a description, and with a half" {
  (name, described) = (
    each("page", "paragraph", "sentence", "slide", "mile", "litre", "hour"),
    each("short", "very short", "detailed", "clear, concise", "neatly typed", "full", "*full*"),
  )
  expect first_mistake([
    fill("Do _ {name}.", ["a", "a {described}", "one {described}"]),
    fill("Do _.", ["a {name} and a half", "a {described} {name} and a half", "1.5 {name}s"]),
    ["Do half a {name}.", "Do 0.5 {name}s."],
    ["Do a {described} essay."],
  ]) is none
}

test "a limit stays with \"a\" as it does with 1" {
  (name, frame) = (
    each("page", "short paragraph", "mile"),
    each("Use _.", "Write 2 essays (_).", "Write 500 words, _."),
  )
  meanings: List<List<Str>> = [
    ["#"],
    ["at least #", "a minimum of #", "min. #", "# or more", "# minimum"],
    ["at most #", "up to #", "max. #", "no more than #", "# or less", "# max."],
    ["under #", "less than #"],
    ["about #", "# or so"],
  ]
  expect first_mistake(meanings.map(same => {
    fill(frame, same).flat_map(text => ["a", "1"].map(one => text.replace("#", "{one} {name}")))
  })) is none
}

test "nothing else is counted by its \"a\"" {
  text = each(
    "Write an essay.",
    "Add a word, a source, a mark and a person.",
    "Draw a diagram, a histogram and a perimeter.",
    "Write a program with a parameter.",
    "Make a point.",
    "Show a degree of care.",
    "Draw an L.",
    "Add a page number and a paragraph heading.",
    "Make a slide deck.",
    "Give a sentence-level analysis.",
    "Add a title page.",
    "Use a metre rule and a £ sign.",
  )
  expect facts_in(text).is_empty()
}

test "what follows \"a\" keeps its own meaning" {
  (original, plain) = each(
    ("Write a second draft.", "Write the 2nd draft."),
    ("Write a second, longer draft.", "Write the 2nd draft."),
    ("Write a second 500-word essay.", "Write the 2nd essay in 500 words."),
    ("Wait a second.", "Wait 1 second."),
    ("Pay a £5 fee.", "Pay 5 pounds."),
    ("Find a page 3 story.", "Find a story on page 3."),
    ("Write a paragraph 200-300 words long.", "Write 1 paragraph of 200 to 300 words."),
    ("Keep to a page limit of 5.", "Keep to at most 5."),
    ("Write a min. of 5 pages.", "Write at least 5 pages."),
    ("Write a daily paragraph.", "Write 1 paragraph each day."),
    ("Write a recommended page.", "You should write 1 page."),
  )
  expect findings_for(original, plain).filter(it => not it.starts_with("reordered")) == []
}

test "a rate isn't an amount of its own" {
  quantity = each(
    "300 words",
    "200 to 300 words",
    "300 words or fewer",
    "300 words maximum",
    "300 words of prose",
    "3 bullet points",
    "two photos",
    "one idea",
    "a sentence",
    "£5",
    "45p",
  )
  name = each("page", "slide", "typed page", "mile")
  expect facts_in("Use {quantity} a {name}.").keys() == facts_in("Use {quantity}.").keys()
}

test "\"both\" and \"all\" can't vanish" {
  both = "Answer both questions."
  expect not can_publish(both, each("Answer a question.", "Answer all questions."))
  expect findings_for(both, "Answer a question.") == ["lost: both"]
  expect findings_for(both, "Answer all questions.") == ["lost: both", "word_added? all"]
  expect findings_for(both, "Do both questions.") == []
  expect findings_for("Answer all questions.", "Answer some questions.") == ["word_dropped? all"]
  expect findings_for("Read the poems.", "Read both poems.") == ["word_added? both"]
}

test "\"both\" and \"all\" match only themselves, wherever they stand" {
  frame = each(
    "Answer _ questions.",
    "_ of them are set.",
    "Read them _.",
    "Do _ the plan and the essay.",
    "Use 500 words for _ parts.",
    "Use 500 words or more in _.",
    "Send at least _ drafts by 3 May.",
    "Write a page on (_) poems.",
    "Do Section A, *_* parts.",
  )
  words = ["both", "all", "each", "some", "two"]
  (asked, said) = (each(words), each(words))
  found = findings_for(frame.replace("_", asked), frame.replace("_", said))
  expected: List<(Bool, Text)> = [
    (asked == "both", "lost: both"),
    (asked == "all", "word_dropped? all"),
    (said == "both", "word_added? both"),
    (said == "all", "word_added? all"),
  ]
  expect found.filter(it => it.ends_with(" both") or it.ends_with(" all"))
    == expected.filter(it => it.0 and asked != said).map(it => it.1)
}

test "a \"both\" that's said less often, or isn't marked, is a warning" {
  twice = "Read both poems and answer both questions."
  expect findings_for(twice, "Read both poems. Answer a question.") == ["said_less? both"]

  var assignment = set_as("Answer both questions. Bring all your notes.")
  assignment.mark("questions")
  assignment.rewrite(Draft { passages: [Passage { text: "Answer.", covers: [1] }] })
  expect findings_in(assignment) == ["unmarked? both"]
}

fn with_terms(original: Text, passage: Text, names: [Text]) -> Assignment {
  var assignment = reworded(original, passage)
  for name in names { assignment.list_term(Term { name, explanation: "Hard." }) }
  assignment
}

// What a student reads after the title, or none if it's held back.
fn edition_of(assignment: Assignment) -> List<Text>? {
  (try approve(assignment, Moment.epoch())).blocks[1..].map(block => block.wording())
}

test "an accent or a final full stop doesn't hide a term" {
  (name, original, passage) = each(
    ("et al.", "Use et al. for long lists of names.", "Write et al for the other names."),
    ("précis", "Write a précis.", "Write a precis."),
    ("precis", "Write a précis.", "Write a précis."),
  )
  var assignment = with_terms(original, passage, [name])
  expect edition_of(assignment) is some(read) and read == ["{name}: Hard.", "{passage}"]

  assignment.terms[0].explanation = none
  expect edition_of(assignment) is none
  expect Review(assignment).problems.map(it => it.kind) == [:no_explanation]
}

test "a term with a short form in brackets is found by either part" {
  (original, name) = ("Report the standard deviation (SD).", "standard deviation (SD)")
  passage = each("Give the standard deviation.", "Give the SD.")
  expect edition_of(with_terms(original, passage, [name])) is some(read)
    and read == ["{name}: Hard.", "{passage}"]
  expect edition_of(with_terms(original, "Give the SD.", [name, "SD"])) is some(short)
    and short == ["SD: Hard.", "Give the SD."]
}

test "half of a unit can't be lost" {
  torque = "Apply a torque of 5 N m."
  expect not can_publish(torque, each("Apply 5 N.", "Apply 5 N cm."))
  expect can_publish(torque, "Turn it with 5 N·m.")
  expect not can_publish("Use 5 kW h.", "Use 5 kW.")
  expect can_publish("Cut a rod 5 m in length.", "Cut a rod that is 5 m long.")
}

// Each row has units that differ in one symbol. A # is where two symbols are joined.
const products: List<Str> = [
  "N|N#m|N#cm|N#mm|kN#m|N#s|N#m#s|N#m/s",
  "kW|kW#h|MW#h|kW#s|mW#h",
  "kg|kg#m|kg#m²|kg#m³|kg#m#s⁻¹|kg#m#s⁻²|kg#m/s|g#m",
  "Pa|Pa#s|kPa|kPa#s|kPa#m|mol#kg|mol#K",
  "A#h|A#s|mA#h|mA|V|V#A|kV#A|Ω#m|Ω#cm|µS#cm⁻¹",
  "m|m#s|ms|m²|m²#s|m²#K/W|m#K",
  "ft|ft#lb|ft#lbf|lb#ft|°C|°C#h|ml#min⁻¹",
  "J|J/kg|J/kg#K|J/kg#°C|J/(mol#K)|J/(mol#s)|J per MW#h|J per MW#s",
]

test "a unit of several symbols matches just itself, however they're joined" {
  set_time_limit(120s)
  frame = each(unit_frames + ["Use 1 _.", "Use 5_, at most.", "Use 5 extra _.", "Use 1,5 _."])
  meanings = each(products)
    .split('|')
    .map(unit => [" ", "·", " · ", "⋅"].map(it => frame.replace("_", unit).replace("#", it)))
    .map(same => Set.of(same).keys())
  expect first_mistake(meanings) is none
}

test "an ordinary word after a symbol isn't part of its unit" {
  (original, plain) = each(
    ("Cut 5 m in all.", "Cut 5 m."),
    ("Add 5 g a day.", "Add 5 g each day."),
    ("Lift it 5 m up.", "Raise it 5 m."),
    ("Use 5 kg min.", "Use at least 5 kg."),
    ("Cut it 5 cm x 3 cm.", "Cut it 5 cm wide and 3 cm high."),
    ("Use 5 ml pH paper.", "Use 5 ml of it."),
    ("Use a 5 cm T-piece.", "Use 5 cm of it."),
    ("Book a 2 h TA session.", "Book 2 hours."),
    ("Cut 5 m · A ruler helps.", "Cut 5 m."),
    ("Cut 5 m. N is north.", "Cut 5 m."),
    ("Bring a C.V. and draw a C-H bond.", "Bring your history and draw the bond."),
    ("Cut 2 cm-3 cm.", "Cut 2 to 3 cm."),
    ("Write 1 paragraph explaining N m.", "Write 1 paragraph."),
  )
  expect can_publish(original, plain)
}

test "a unit of several symbols is like any other" {
  expect can_publish("Use 5 kg m.", "Use 5000 g m.")
  expect can_publish("Use 5 N m.", each("Use 5 N-m.", "Use 5 N.m."))
  expect can_publish("Use 5 W/(m K).", "Use 5 W per m·K.")
  expect first_mistake([["Use a kW h.", "Use 1 kW·h."], ["Use a kW.", "Use 1 kW."], ["Use it."]])
    is none
  expect not can_publish("Pay £5 per kW h.", "Pay £5 per kW.")
  expect set_as("Apply 5 N m.").mark("Apply 5 N") fails error.Error { status: 409, .. }

  var assignment = reworded("Set the torque.", "Set the torque.")
  assignment.list_term(Term { name: "torque", explanation: "A twist of 5 N m." })
  expect findings_in(assignment) == ["made_up: 5 N m"]
}

// Its second requirement uses a term that's explained at the first, where only a form of it stands.
fn cited(second: Text) -> Assignment {
  var assignment = set_as("Add citations. Check them.")
  for quote in ["Add citations.", "Check them."] { assignment.mark(quote) }
  assignment.list_term(Term { name: "cite", explanation: "To name a book.", forms: ["citation"] })
  assignment.rewrite(Draft {
    passages: [
      Passage { text: "Add citations.", covers: [1] },
      Passage { text: second, covers: [2] },
    ],
  })

  assignment
}

fn published(assignment: Assignment, keeps_terms: Bool) -> Edition {
  edition = approve(assignment, Moment.epoch()) else panic("it was held back")
  if keeps_terms { edition } else { Edition { ..edition, terms: none } }
}

fn explanations(edition: Edition, number: Int, now: Assignment) -> List<Text> {
  expect edition.stands_for(now)
  blocks = edition.excerpt(number, now.terms) else panic("there's no such requirement")
  blocks.filter_map(block => if block is :explanation(it) { it.text } else { none })
}

test "one requirement gets its explanations as they were approved, by a term's name or a form" {
  var assignment = cited(each("Check what you cite.", "Check the citations."))
  edition = published(assignment, keeps_terms: each(true, false))
  expect explanations(edition, 2, assignment) == ["To name a book."]
  expect edition.excerpt(each(-1, 0, 3), assignment.terms) is none

  assignment.list_term(Term { name: "Cite", explanation: "Not approved." })
  expect explanations(edition, 2, assignment) == ["To name a book."]
}

test "one requirement keeps an explanation whose term is unlisted" {
  (second, keeps_terms) = each(
    ("Check the citations.", true),
    ("Check what you cite.", true),
    ("Check what you cite.", false),
  )
  var assignment = cited(second)
  edition = published(assignment, keeps_terms)
  assignment.unlist_term("cite")
  expect explanations(edition, each(1, 2), assignment) == ["To name a book."]
}

test "a form that's listed after the approval is explained first in one requirement too" {
  var assignment = cited("Check the references.")
  edition = published(assignment, keeps_terms: each(true, false))
  expect explanations(edition, 2, assignment) == []

  assignment.list_term(Term { name: "cite", forms: ["reference"] })
  expect explanations(edition, 2, assignment) == ["To name a book."]
}
