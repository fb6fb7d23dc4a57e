// A limit stays with its value, and keeps its direction.
import error
import ../verdicts { can_publish, fill, findings_for, first_mistake, set_as }

test "a limit after a quantity stays with it" {
  (slides, articles) = ("Use 10 slides or fewer.", "Cite 8 journal articles or more.")
  expect not can_publish(slides, each("Use 10 slides or more.", "Use 10 slides."))
  expect can_publish(slides, each("Use at most 10 slides.", "Use 10 slides maximum."))
  expect set_as(slides).mark("Use 10 slides") fails error.Error { status: 409, .. }

  expect can_publish(articles, "Cite at least eight journal articles.")
  expect not can_publish(articles, "Cite 8 journal articles or fewer.")
  expect not can_publish("Cite 8 academic sources or more.", "Cite 8 academic sources or fewer.")
  expect can_publish("Score 40% or over.", "Score at least 40%.")
  expect not can_publish("Score 40% or over.", "Score 40% or under.")
}

const counted: List<Text> = [
  "10 pages",
  "ten slides",
  "1 slide",
  "40%",
  "£5",
  "8 journal articles",
  "3 sports stories",
  "4 children",
  "6 recent peer-reviewed academic journal articles",
  "500 words of prose",
  "8 articles from journals",
  "3 photos on each slide",
  "7 books or articles",
  "8 A4 posters",
  "two 500-word essays",
  "3 daily posts",
  "3 of these questions",
  "3 of the questions",
  "8 slides with pictures",
  "8 articles about war",
  "10 hours a week",
  "3 comments per week",
]

test "a limit means the same on either side of a quantity, whatever is counted" {
  (quantity, rest) = (each(counted), each(".", " in total.", " covering it.", ""))
  (ahead, behind) = ("Use _ {quantity}{rest}", "Use {quantity} _{rest}")
  expect first_mistake([
    ["Use {quantity}{rest}"],
    fill(ahead, ["at least"]) + fill(behind, ["or more", "or over", "minimum", "(or more)"]),
    fill(ahead, ["at most"]) + fill(behind, ["or fewer", "or under", "maximum", "(maximum)"]),
    fill(ahead, ["more than"]),
  ]) is none
}

test "an abbreviated limit stays with its value" {
  shortest = "Write min. 2,000 words."
  expect not can_publish(shortest, each("Write 2,000 words.", "Write max. 2,000 words."))
  expect can_publish(shortest, each("Write at least 2,000 words.", "Write 2,000 words min."))
  expect set_as(shortest).mark("2,000 words") fails error.Error { status: 409, .. }
  expect first_mistake([
    ["Plan: max. 500 words. Essay: 900 words.", "Plan: 500 words max. Essay: 900 words."],
    ["Plan: 500 words. Essay: max. 900 words."],
    [
      "Write 2 essays (max. 500 words).",
      "Write 2 essays, max. 500 words.",
      "2 essays of ≤500 words",
    ],
    ["Write 2 essays max. 500 words is enough.", "Write at most 2 essays of 500 words."],
    ["Talk for 10 min.", "Talk for 10 minutes."],
    ["Talk for min. 10 min.", "Talk for 10 min min.", "Talk for 10+ min.", "10 or more min"],
    ["Talk for 10 or fewer min.", "Talk for max. 10 min."],
  ]) is none
}

// Each row has the ways to put one limit before a quantity, and then after it.
const limit_wordings: List<(Str, Str)> = [
  (
    "min.|min|Min:|a min. of|at the very least|upwards of|no shorter than|a lower limit of|⩾|≧",
    "min|min.|(min.)|at the very least|and up|or upwards|(lower limit)",
  ),
  (
    "max.|max|a max. of|at the most|no greater than|not to exceed|a limit of|capped at|upto|⩽|≦",
    "max|(max.)|at the very most|(upper limit)",
  ),
  ("in excess of|higher than|larger than", ""),
  ("lower than|smaller than", ""),
  ("approx.|approx|circa|ca.|in the region of|≈", "approx.|(approximately)|or thereabouts"),
]

test "each wording of a limit matches the plain one, and no other" {
  (row, quantity) = (each(0..5), each("2,000 words", "8 slides", "1 slide", "£5", "10 min"))
  (ahead, behind) = limit_wordings[row]
  originals = fill("Use _ {quantity}.", ahead.split('|').list())
    + fill("Use {quantity} _.", behind.split('|').filter(it => it != ""))
  for at, plain in ["at least", "at most", "more than", "less than", "about", ""] {
    passage = "Use {plain} {quantity}."
    expect originals.filter(it => can_publish(it, passage) != (at == row)) == []
  }
}

test "a limit can't be turned around, even where it's unclear what it limits" {
  frame = each(
    "Get a grade B or _.",
    "Get a 2:1 or _.",
    "Work at level 5 or _.",
    "Cite 3 papers that are on the list, or _.",
    "Write 3 to 5 pages or _.",
    "Write about 5 pages or _.",
  )
  (low, high) = each(("less", "more"), ("below", "above"), ("under", "over"), ("smaller", "larger"))
  expect first_mistake([fill(frame, [low]), fill(frame, [high])]) is none
}

test "a limit on a date stays with it" {
  expect not can_publish("Submit on 3 May or earlier.", "Submit on 3 May or later.")
  expect not can_publish("Submit on or after 3 May.", "Submit after 3 May.")

  since = "Use sources published since 2015."
  expect can_publish(since, "Use sources {each("from 2015 or later", "from 2015 onwards")}.")
  for wrong in ["published in 2015", "published after 2015", "from 2015 or earlier"] {
    expect not can_publish(since, "Use sources {wrong}.")
  }

  deadline = "Submit by 3 May."
  expect can_publish(deadline, each("Hand it in on 3 May or earlier.", "Hand it in on 3 May."))
  expect findings_for(deadline, "Hand it in on 3 May or earlier.") == []
  expect findings_for(deadline, "Hand it in on 3 May.") == ["word_dropped? by"]
  expect not can_publish(deadline, each("Hand it in from 3 May.", "Hand it in on 3 May or later."))
  early = "Submit {each("ahead of", "in advance of", "sooner than")} 3 May."
  expect can_publish(early, "Submit before 3 May.") and not can_publish(early, "Submit on 3 May.")
  expect can_publish("Attend from 3 to 5 May.", "Come between 3 and 5 May.")
}

const times: List<Text> = [
  "3 May",
  "the third of May 2027",
  "2027-05-03",
  "03/04/2027",
  "May",
  "Friday",
  "Friday 3 May",
  "5pm",
  "17:30",
  "5:30",
  "5 o'clock",
  "noon",
  "5pm on Friday",
  "3 May at 5pm",
  "5pm GMT",
  "2015",
  "the year 2015",
  "week 3",
  "tomorrow",
  "next week",
  "next Monday",
  "the end of March",
  "the 3rd",
]

test "a limit means the same on either side of a date, a time or a year" {
  (time, rest) = (each(times), each(".", " in the lab.", ""))
  (ahead, behind) = ("Work _ {time}{rest}", "Work on {time} _{rest}")
  expect first_mistake([
    fill(ahead, ["since", "from", "on or after"])
      + fill(behind, ["onwards", "or later"])
      + ["Work from {time} onwards{rest}"],

    // Losing "by" is only a warning.
    fill(ahead, ["on", "by"])
      + fill(behind, ["or earlier"])
      + ["Work from {time} or earlier{rest}"],
    fill(ahead, ["after"]),
    fill(ahead, ["before"]),
  ]) is none

  expect findings_for("Work by {time}.", "Work on {time} or earlier.") == []
  expect findings_for("Work on {time} or earlier.", "Work on {time}.")
    == ["word_dropped? or earlier"]
}

test "a limit on a time can't be turned around, however it's put" {
  (early, late) = each(
    ("on 3 May or before", "on 3 May or after"),
    ("on 3 May at the latest", "on 3 May at the earliest"),
    ("in 2015 and earlier", "in 2015 and later"),
    ("on exam day or earlier", "on exam day or later"),
    ("in version 3 or earlier", "in version 3 or later"),
  )
  expect first_mistake([["Do it {early}."], ["Do it {late}."]]) is none
}

test "a limit between a number and its unit stays" {
  expect first_mistake([
    ["Use 500 words.", "Use 500 words plus notes."],
    ["Use 500 plus words.", "Use 500+ words.", "Use at least 500 words."],
    ["Use 500 or so words.", "Use about 500 words."],
  ]) is none
}
