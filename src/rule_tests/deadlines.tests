// A deadline keeps its month and its direction, however it's written.
import ../assignment { Term }
import ../text/facts { facts_in }
import ../verdicts {
  Verdict, can_publish, can_quote, fill, findings_in, first_mistake, meaning, reworded, verdict,
}

test "a deadline with no number in it can't be moved" {
  expect not can_publish("Submit in Spring 2027.", "Submit in Autumn 2027.")
  expect not can_publish("Submit by the end of term.", "Submit by the start of term.")
  expect not can_publish("Submit the following week.", "Submit the following day.")
  expect can_publish("Submit the following day.", "Hand it in the next day.")
  expect not can_publish("Submit at 5pm ET.", "Submit at 5pm PT.")
}

// Each row has times that a student would tell apart. Those between the same bars are equal.
const distinct_times: List<Str> = [
  "in spring|in summer|in autumn, in the fall|in winter|at Easter|at Christmas|soon",
  "in Spring 2027|in Autumn 2027, in Fall 2027|in 2027",
  "in Michaelmas term|in Hilary term|in Lent term|in Trinity term|in the spring term|in term",
  "at Easter, by Easter|from Easter|before Easter|after Easter",
  "by the end of term|by the start of term, by the beginning of the term|by the end of the week",
  "by the end of the day|by the end of the month|by the end of the year|by the end of the module",
  "the following day, the next day|the following week|the previous day|the same day",
  "next term|last term|next semester|this semester|yesterday|at the weekend|soon",
  "the day before it|the week before it|the day after it|before it",
  "last Friday|this Friday|next Friday, the following Friday|the previous Friday",
  "every other day|every other week|every week|fortnightly|annually, yearly, every year|termly",
  "in a few days|in a few weeks|in a couple of days, in 2 days|in a couple of weeks",
  "in a full day, in a day|in a whole week|in a teaching week, in 1 teaching week|soon",
  "once, 1 time|twice|thrice, 3 times|once you finish",
  "at 5pm|at 5pm ET|at 5pm PT, at 17:00 (PT)|at 5pm AEST|at 5pm Eastern|at 5pm Pacific",
  "at 5pm|at 5pm UK time|at 5pm local time|at 5pm New York time|at 5pm New Delhi time",
  "at 5pm New York time or later, from 5pm New York time|at 5pm New York time",
]

test "a time in words matches only the other ways to say it" {
  (row, frame) = (each(distinct_times), each("Send it _.", "Send it _, on paper."))
  expect first_mistake(row.split('|').map(same => fill(frame, same.split_text(", ").list())))
    is none
}

test "a word such as \"spring\" or \"term\" is free to go where it isn't a time" {
  text = each(
    "Stretch the spring and let it fall.",
    "Define the following terms.",
    "Say what this term means.",
    "Once you finish, send it all at once.",
    "Discuss the Trinity.",
    "Describe the day that you recall best.",
  )
  expect facts_in(text).all((fact, _) => fact is not :value(_, _))
}

test "a deadline in words can't be turned around" {
  (original, wrong) = each(
    ("Submit by the end of term.", "Submit from the end of term."),
    (
      "Start after the end of March and submit before the end of May.",
      "Start before the end of March and submit after the end of May.",
    ),
    (
      "Start after next Monday and submit before next Friday.",
      "Start before next Monday and submit after next Friday.",
    ),
    (
      "Start in early March and submit in late May.",
      "Start in late March and submit in early May.",
    ),
    ("Submit 2 days before the exam.", "Submit 2 days after the exam."),
  )
  expect verdict(original, wrong) == :refused
}

test "a deadline in words may be put in other words" {
  expect verdict(
    "Start after the end of March and submit before the end of May.",
    "Start after the end of March. Hand it in before the end of May.",
  ) == :clean

  term = "Submit by the end of term."
  expect verdict(term, "Hand it in by the end of term.") == :clean
  expect verdict(term, "Do not hand it in after the end of term.") == :needs_sign_off
}

// Each has a time, and a later one that's much like it.
const time_pairs: List<(Str, Str)> = [
  ("the end of March", "the end of May"),
  ("the start of term", "the end of term"),
  ("the end of this term", "the end of next term"),
  ("the start of the week", "the middle of the week"),
  ("the end of the day", "the end of the module"),
  ("the start of the academic year", "the end of the academic year"),
  ("the beginning of week 3", "the end of week 3"),
  ("early March", "late March"),
  ("mid-March", "mid-May"),
  ("early 2030", "late 2030"),
  ("early next week", "late next week"),
  ("last Monday", "next Monday"),
  ("this Monday", "this Friday"),
  ("the previous Friday", "the following Friday"),
  ("the first Monday in March", "the first Monday in May"),
  ("the second Friday of May", "the last Friday of May"),
  ("the first week of March", "the first week of May"),
  ("5pm next Monday", "5pm next Friday"),
  ("noon today", "noon tomorrow"),
  ("Friday morning", "Friday evening"),
  ("the previous day", "the weekend"),
  ("last summer", "next summer"),
]

// What comes of changing each of these frames to each other one, with these times at # and @.
fn verdicts_for(frames: [Str], first: Str, second: Str = "") -> List<Verdict> {
  texts = frames.map(it => it.replace("#", first).replace("@", second))
  texts.flat_map(original => texts.map(passage => verdict(original, passage)))
}

test "a limit does to a time in words just what it does to a date" {
  set_time_limit(120s)
  frames: List<Str> = [
    "Go during #.",
    "Go by #.",
    "It is due #.",
    "Go from #.",
    "Go # onwards.",
    "Go before #.",
    "Go ahead of #.",
    "Go after #.",
    "Never go after #.",
    "Go starting #.",
  ]
  expected = verdicts_for(frames, "3 May")
  expect time_pairs.map(it => it.0).filter(it => verdicts_for(frames, it) != expected) == []
}

test "two limits in one sentence treat times in words just as they treat dates" {
  frames: List<Str> = [
    "Go after # and rest before @.",
    "Go before # and rest after @.",
    "Go from # and rest by @.",
    "Go by # and rest from @.",
  ]
  expected = verdicts_for(frames, "3 May", "9 May")
  expect time_pairs.filter(it => verdicts_for(frames, it.0, it.1) != expected) == []
}

expect verdict(
  "Go after the end of lecture 3 and rest before the end of lecture 5.",
  "Go before the end of lecture 3 and rest after the end of lecture 5.",
) == :refused

test "times in words make a range just as dates do" {
  frames: List<Str> = ["Go from # to @.", "Go between # and @.", "Go from @ to #.", "Go # and @."]
  (first, second) = each(
    ("early March", "late May"),
    ("the start of term", "the end of term"),
    ("Monday", "next Friday"),
    ("tomorrow", "next week"),
  )
  expect verdicts_for(frames, first, second) == verdicts_for(frames, "3 May", "9 May")
}

test "a quote can't leave the limit off a time in words" {
  (time, limit) = (each(time_pairs).0, each("before", "after", "from"))
  expect not can_quote("Go {limit} {time}.", time)
  expect can_quote("Go during {time}.", each(time, time.trim_prefix("the ")))
}

test "a word that places a time stays with its own" {
  frame = each("Start in # March and stop in @ May.", "Start # Monday and stop @ Friday.")
  (one, other) = each(
    ("early", "late"),
    ("early", "mid"),
    ("the start of", "the end of"),
    ("last", "next"),
    ("the previous", "the following"),
  )
  original = frame.replace("#", one).replace("@", other)
  expect verdict(original, frame.replace("#", other).replace("@", one)) == :refused
  expect verdict(original, original.replace(" and stop", ". Stop")) == :clean
}

test "a word that places a time may be reworded, or be left off when the time is said again" {
  (original, passage) = each(
    ("Start early in March.", "Start at the beginning of March."),
    ("Stop in late May.", "Stop at the end of May."),
    ("Use your notes from the morning class.", "Use your morning notes."),
    ("Come next Monday.", "Come next Monday. Bring a pen on Monday."),
  )
  expect verdict(original, passage) == :clean
}

test "no length of time changes sides, even if the same words are still there" {
  length = each(
    "2 days",
    "a week",
    "at least 48 hours",
    "3 full working days",
    "2 weeks or more",
    "the day",
    "a few days",
  )
  (early, late) = each(("before", "after"), ("prior to", "following"), ("ahead of", "after"))
  rest = each("", " Rest after it. Plan before it.")
  (one, other) =
    ("Submit {length} {early} the exam.{rest}", "Submit {length} {late} the exam.{rest}")
  expect verdict(one, other) == :refused and verdict(other, one) == :refused
}

test "a \"before\" or an \"after\" that turns nothing around may move, or be signed off" {
  expect verdict("Wait 10 minutes before you measure.", "Before you measure, wait 10 minutes.")
    == :clean
  (original, passage) = each(
    ("Submit 2 days before the exam.", "Hand it in 48 hours ahead of the exam."),
    ("Wait 10 minutes before you measure.", "Wait 10 minutes. After that, measure."),
    ("Get approval before you start.", "Start after you get approval."),
  )
  expect verdict(original, passage) == :needs_sign_off
}

test "a short month or weekday can't change, or go" {
  (original, wrong) = each(
    ("Submit by the end of Oct.", "Submit by the end of Dec."),
    ("Submit by the end of Oct.", "Submit it."),
    ("Submit on the last Friday in Nov.", "Submit on the last Friday in Dec."),
    ("Submit on 3/Nov/2027.", "Submit on 3/Dec/2027."),
    ("Submit by 03-Nov-27.", "Submit by 03-Dec-27."),
    ("Submit by Weds.", "Submit soon."),
  )
  expect verdict(original, wrong) == :refused
}

test "a short month or weekday may be written in full" {
  (original, passage) = each(
    ("Submit by the end of Oct.", "Submit by the end of October."),
    ("Submit on 3/Nov/2027.", "Submit on 3 November 2027."),
    ("Submit by Weds.", "Submit by Wednesday."),
    ("Submit by wed.", "Submit by Wednesday."),
  )
  expect verdict(original, passage) == :clean
}

test "an explanation can't bring in a short month" {
  var assignment = reworded("Submit a synopsis by 3 May.", "Submit a synopsis by 3 May.")
  assignment.list_term(Term { name: "synopsis", explanation: "It is due by the end of Nov." })
  expect findings_in(assignment) == ["made_up: end of Nov", "made_up: Nov"]
}

// Each has a full name, and then its usual short ones.
const month_names: List<Str> = [
  "January Jan", "February Feb", "March Mar", "April Apr", "June Jun", "July Jul", "August Aug",
  "September Sep Sept", "October Oct", "November Nov", "December Dec",
]

const weekday_names: List<Str> = [
  "Monday Mon",
  "Tuesday Tue Tues",
  "Wednesday Wed Weds",
  "Thursday Thu Thur Thurs",
  "Friday Fri",
  "Saturday Sat",
  "Sunday Sun",
]

// The sentences that mean something else with a short name at # than with the full one.
fn misread(frames: [Str], names: Str) -> List<Text> {
  words = names.words().list()
  shorts = words[1..].flat_map(
    it => List<Text>.filled_by(3, at => ["{it}", "{it}.", it.upper_ascii()][at])
  )
  frames.flat_map(frame => {
    full = meaning(frame.replace("#", words[0]))
    shorts
      .map(short => frame.replace("#", short).replace("..", "."))
      .filter(it => meaning(it) != full)
  })
}

test "a short month means what the full one does, wherever it stands" {
  expect misread(
    [
      "Submit in #.",
      "Submit in #. Write 500 words.",
      "Submit by the end of #. 20 samples are needed.",
      "Submit by 3 #. 2000 students take part.",
      "# is the deadline",
      "Submit before late # or fail.",
      "Submit on the last Friday in # at noon.",
      "Submit before 3 # 2027 at 5pm.",
      "Submit before # 3rd, 2027.",
      "Submit in the week of # 3.",

      "Submit on the 3rd of #, 2027.",
      "Submit by 3 #\n2027.",
      "Submit by #\n3.",
      "Submit by 3 #\n2000 words",
      "Work from # to May.",
      "Work 3 #-9 May.",
      "Work in # or later.",
      "Work from 3 # onwards.",
      "The maximum for # is 500 words.",
    ],
    each(month_names),
  ) == []
}

test "a short weekday means what the full one does, wherever it stands" {
  expect misread(
    [
      "Submit by #.",
      "Submit by #. Write 500 words.",
      "Submit by #. May is busy.",
      "Submit before # at 5pm.",
      "Submit before # 12 March 2027.",
      "Submit before #, March 12, 2027.",
      "Submit before # March 12.",
      "Submit on the last # in May.",
      "Submit before next # morning.",
      "Work #-Sunday.",
      "Work on # or later.",
    ],
    each(weekday_names),
  ) == []
}

test "a date with a named month is the same with slashes or hyphens" {
  (frame, mark) =
    (each("Submit before #.", "Submit on # at 5pm.", "Work from # to 9 May."), each("/", "-", "–"))
  name = each("Nov", "November", "NOV", "nov", "May", "Sept", "Sept.")
  dates: List<Text> = [
    "3 {name} 2027",
    "03 {name} 27",
    "3rd {name}",
    "{name} 3 2027",
    "{name} 3",
    "{name} 2027",
  ]
  texts = dates.map(date => (frame.replace("#", date), frame.replace("#", date.replace(" ", mark))))
  expect texts.filter(it => meaning(it.0) != meaning(it.1)) == []
  expect meaning(frame.replace("#", "2027{mark}{name}{mark}03")) == meaning(texts[0].0)
}

test "a year of two figures stays too" {
  expect verdict("Submit by 03-Nov-27.", each("Submit by 03-Nov-28.", "Submit by 3 November."))
    == :refused
}

test "a hyphen or a slash between two dates still parts them" {
  (original, passage) = each(
    ("Work 3 Nov-15 Dec.", "Work 3 November to 15 December."),
    ("Work 3-Nov-15-Dec.", "Work 3 November to 15 December."),
    ("Work March-5 April.", "Work March to 5 April."),
    ("Work Nov 10-20.", "Work November 10 to 20."),
    ("Work May 2026-May 2027.", "Work May 2026 to May 2027."),
    ("Come 3 May/14 May.", "Come 3 May, then 14 May."),
  )
  expect verdict(original, passage) == :clean
}

test "a quote may end at a short name's full stop, but not part of the way through its date" {
  expect can_quote("Submit by 3 Oct. at noon.", each("Submit by 3 Oct.", "Submit by 3 Oct"))
  expect can_quote("Submit by 3 Oct. Then rest.", "Submit by 3 Oct.")
  expect not can_quote("Submit by 3 Oct. 2027.", "Submit by 3 Oct.")
  expect not can_quote("Submit by 3/Oct/2027.", "Oct/2027")
}
