import ./facts { Fact, facts_in }

fn hints(text: Str) -> List<Text> { hints_in(Reading(text)).keys() }

test hints {
  "Write Nearly 500 words, tops."           => ["nearly", "tops"]
  "Write c. 500 words, starting on 3 May."  => ["c", "starting"]
  "Score better than 60%."                  => ["better than"]
  "Get above a grade B."                    => ["above"]
  "Get grade merit and above."              => ["above"]
  "Write at least 500 words."               => []
  "Write 500 words about the most recent."  => []
  "Answer the 3 questions below."           => []
  "Write 500 words plus references."        => []
  "Read it through. 3 pages. Do your best." => []
  "Let x = 5."                              => []
}

// These lists come from how people write, and not from the reader's tables.
const before_a_quantity = """
  min., min, Min:, minimum, a min. of, max., max, maximum, a max. of, approx., appx., c., ca.,
  circa, about, around, roughly, some, nearly, almost, close to, something like, in the region of,
  of the order of, exactly, precisely, just, at least, at most, at the very least, at the most,
  at best, minimally, maximally, up to, upto, up to and including, up to a total of,
  over a total of, upwards of, in excess of, over, under, above, below, beyond, within, more than,
  fewer than, better than, no shorter than, no greater than, not to exceed, as many as, as few as,
  as much as, a limit of, the limit is, a cap of, a ceiling of, a floor of, limited to, capped at,
  shy of, short of, north of, south of, inside, upward of, an estimated, in the order of,
  <, >, ≤, ≥, ⩽, ⩾, ≲, ≳, ≈, ~, ±
  """

const after_a_quantity = """
  min, min., (min.), minimum, max, (max.), maximum, approx., approximately, tops, at least, at most,
  at the very most, at best, at a minimum, as a maximum, or more, or fewer, or better, or beyond,
  or up, and up, and more, and less, and upwards, upwards, plus, +, or so, or thereabouts, ish,
  exactly, limit, cap, (upper limit), (lower limit), is the limit, on average
  """

const before_a_time = """
  before, after, by, until, till, til, up to, through, since, from, starting, starting on,
  beginning, commencing, as of, effective, ending, ahead of, in advance of, prior to, preceding,
  following, subsequent to, pre-, post-, past, beyond, around, no sooner than, no later than,
  on or after
  """

const after_a_time = """
  onwards, or later, or earlier, and beyond, at the latest, at the earliest, latest, earliest,
  sharp, or thereabouts
  """

fn listed(phrases: Str) -> List<Str> { phrases.split(',').map(it => it.trim()) }

// Each is a value with a limit, and then without it.
fn limited_values() -> List<(Text, Text)> {
  ["19 pages", "nineteen slides", "19%"].flat_map(value => {
    listed(before_a_quantity).map(limit => ("{limit} {value}", "{value}"))
      + listed(after_a_quantity).map(limit => ("{value} {limit}", "{value}"))
  })
    + ["19 June", "7pm", "week 19"].flat_map(value => {
      listed(before_a_time).map(limit => ("{limit} {value}", "{value}"))
        + listed(after_a_time).map(limit => ("{value} {limit}", "{value}"))
    })
}

// All that the comparison can notice.
fn noticed(text: Str) -> (Set<Fact>, Set<Text>) {
  (Set.of(facts_in(text).keys()), hints_in(Reading(text)))
}

// None of these is a limit, so that none can stand in for the one that's taken away.
const surroundings: List<Str> = [
  "Write", "essays", "on", "Hamlet", "the", "of", "in", "and", "(", ")", ",", ".", ":", "\n", "2",
  "500 words", "3 May", "Part B", "5 mg/ml", "each", "not", "unless",
]

fn jumble(picks: [u8]) -> Text {
  picks.map(it => surroundings[it % surroundings.size]).join(" ")
}

fn passed_over(left: Str, right: Str) -> List<Text> {
  limited_values()
    .filter(it => noticed("{left} {it.0}{right}") == noticed("{left} {it.1}{right}"))
    .map(it => "{left} {it.0}{right}")
}

test "a limit is never passed over" {
  expect passed_over(each("", "Use", "Write 2 essays,"), each("", ".", " in total.", ", typed."))
    == []
}

type Picks = List<u8> where it.size <= 6

test "a limit is never passed over, whatever is around it" (before: Picks, after: Picks) {
  expect passed_over(jumble(before), ", {jumble(after)}") == []
}

test "which way a gap runs, and what a rate is for, never change unnoticed" {
  (frame, endings) = each(
    (
      "Send it 2 days _.",
      "early|late|earlier|later|in advance|ahead|ago|apart|beforehand|afterwards|now",
    ),
    ("Write 500 words _.", "per question|per essay|per page|for each part|in every answer|now"),
    ("Cite 3 books _, typed.", "per person|per group|now"),
  )
  readings = endings.split('|').map(it => noticed(frame.replace("_", it)))
  expect readings.all(reading => readings.count(it => it == reading) == 1)
}

expect hints("Write 500 words per question.") == hints("For each question, write 500 words.")
