// Ties "by" to its date, and "before" to the pages in "before the last 5 pages". The reader leaves
// these as words by themselves, but a sign-off has to treat them as limits.
import ./facts { Fact, Mention, Reading }
import ./grammar
import ./moments
import ./placing
import ./qualifiers { Qualifier }
import ./tokens { Found, Tokens }
import ./values { Value }

// What each of a text's facts stands for, in all the places where it's written. A date that follows
// "by" stands for that date with a `:deadline`, and so does the "by".
pub fn meanings(reading: Reading) -> Map<Fact, Set<Fact>> {
  // The words that were passed over come last, so that the others keep their positions.
  mentions = reading.mentions
  words = mentions + reading.passed_over.filter_map(at => unread_limit(reading.tokens, at))
  var tied = List.filled(words.size, List<Fact>())
  for word_at, word in words {
    :word(limit) = word.fact else continue
    if limit is not :deadline | :before | :after | :since { continue }
    limited = (just_after(reading.tokens, word) else due_time(reading, word)) else continue
    for at, Mention { fact, start, end } in mentions {
      if fact is :value(value, own_limit) and start < limited.end and limited.start < end {
        if limit is :deadline and own_limit is not none { continue }  // as in "due before 3 May"
        tied[word_at].push(:value(value, limit))
        if own_limit is none { tied[at].push(:value(value, limit)) }
      }
    }
  }

  var found = Map<Fact, Set<Fact>>()
  for at, Mention { fact, .. } in mentions {
    edit meant = found.get_or_insert(fact, Set())
    if tied[at].is_empty() { meant.add(fact) } else { meant.extend(tied[at]) }
  }

  found
}

// A run of tokens.
data Span { start: Int, end: Int }

// The reader passes over the first word of "by the end of chapter 3" and "from 9/6/27".
fn unread_limit(tokens: Tokens, at: Int) -> Mention? {
  limit: Qualifier = match tokens.text(at) {
    "by" | "until" | "till" => :deadline
    "from" | "since"
      if moments.find(tokens, at + 1) is none
        and value_from(tokens, at + 1)?.value is some(:verbatim(_)) => :since
    else => return none
  }

  Mention { fact: :word(limit), start: at, end: at + 1 }
}

// The value that's named here, after any words such as "the end of".
fn value_from(tokens: Tokens, from: Int) -> Found<Value>? {
  for at in (moments.find(tokens, from) else from)..=from + placing.longest_lead_in {
    if values.read(tokens, at) is some(found) { return found }
    if not placing.may_lead_in(tokens.text(at)) { break }
  }

  none
}

// What this word leads to. There's no limit in "by 10%".
fn just_after(tokens: Tokens, word: Mention) -> Span? {
  var last = try value_from(tokens, word.end)
  is_amount = last.value is :quantity(_) and not moments.is_time(tokens, last)
  if is_amount and word.fact is :word(:deadline) { return none }

  // "By 5pm on Friday" limits the day as well as the time.
  while moments.rest_of(tokens, last) is some(next) { last = values.read(tokens, next) else break }
  Span { start: word.end, end: last.end }
}

// The time elsewhere in its sentence, as in "the deadline for it is 3 May" or "3 May at the
// latest".
fn due_time(reading: Reading, word: Mention) -> Span? {
  tokens = reading.tokens
  if word.fact is not :word(:deadline) or tokens.text(word.start) is "by" | "until" | "till" {
    return none
  }

  sentence = sentence_around(reading, word)
  times = times_in(reading).filter(it => sentence.start <= it.start < sentence.end)
  (earlier, later) =
    (times.last_where(it => it.start < word.start), times.first_where(it => it.start > word.start))
  looks_back = tokens.text(word.start) is "or" | "and" or tokens.text(word.end - 1) == "latest"
  if looks_back { earlier else later } else { later else earlier }
}

// Each time, with all its parts, such as both of "5pm on Friday".
fn times_in(reading: Reading) -> List<Span> {
  var times = List<Span>(), next: Int? = none
  for Mention { fact, start, end } in reading.mentions {
    :value(value, _) = fact else continue
    found = Found { value, end }
    is_within_last = times.last() is some(earlier) and earlier.start < start and end <= earlier.end
    if is_within_last or not moments.is_time(reading.tokens, found) { continue }
    if next == start and edit times.last() is some(last) {
      last.end = end
    } else {
      times.push(Span { start, end })
    }

    next = moments.rest_of(reading.tokens, found)
  }

  times
}

// The full stops in "5 p.m." are part of the time, and so aren't among those passed over.
fn sentence_around(reading: Reading, word: Mention) -> Span {
  stops = reading.passed_over.filter(at => grammar.ends_sentence(reading.tokens.text(at)))
  Span {
    start: stops.last_where(at => at < word.start) else 0,
    end: stops.first_where(at => at >= word.end) else reading.tokens.size(),
  }
}
