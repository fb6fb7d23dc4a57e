// Judges line breaks, and takes out those that only wrap a sentence, as in text that's pasted from
// a PDF. Those that are left end a paragraph, an item of a list or a line that's complete.
import unicode
import ./grammar
import ./hints
import ./lists
import ./numbers
import ./parts
import ./periods
import ./placing
import ./qualifiers
import ./quantities { Quantity, counts_things }
import ./tokens { Found, Tokens, word_set }
import ./trailing
import ./units
import ./values { Value }

// Whether this is a line break that has no blank line beside it. Before lower case,
// `tokens.unwrapped` only leaves one for a blank line.
pub fn is_single_break(tokens: Tokens, at: Int) -> Bool {
  tokens.text(at) == "\n"
    and [at - 1, at + 1].all(beside => tokens.text(beside) is not "" | "\n")
    and not starts_in_lower_case(tokens.written(at + 1, at + 2))
}

fn starts_in_lower_case(text: Str) -> Bool {
  text.decode_char(0) is some((first, _)) and unicode.is_lower(first)
}

// Judges each single break by the values on either side of it.
pub fn without_wraps(take apart: Tokens) -> Tokens {
  breaks = apart.positions_where(at => is_single_break(apart, at))
  if breaks.is_empty() { return apart }

  items = lists.item_starts(apart)
  doubtful = Set.of(breaks.filter(at => not items.has(at + 1)))
  places = apart.positions_where(at => not doubtful.has(at))
  lines = Lines { flat: apart.without(doubtful), apart, places }

  var wraps = Set<Int>(), start = 0
  for count, at in doubtful.keys() {
    next = at - count
    last = lines.last_value(start, next)
    if lines.goes_on(last, next) {
      wraps.add(at)
      start = last?.start else (next - 1)
    } else {
      start = next
    }
  }

  lines.apart.without(wraps)
}

// One text, read with its doubtful breaks and without them. Positions are those in `flat`, and
// `places` has where each is in `apart`.
//
// Values are read here by `read_unplaced`. A break is judged by the time that touches it, whatever
// places that time, and `is_linked` joins a line that ends in a word such as "next" or "late".
data Lines { apart: Tokens, flat: Tokens, places: List<Int> }

// The last value that starts before a break, as it's read without the break.
data Last { start: Int, value: Value, end: Int }

// Whether the sentence goes on into the line that starts at `at`.
fn Lines.goes_on(self, last_value: Last?, at: Int) -> Bool {
  if last_value is some(last) and last.end > at { return @completes(last, at) }
  if @ends_in_spent_limit(last_value, at) { return @cannot_start(at) }
  last = last_value else return @is_linked(at) or @starts_with_quantity(at)

  is_unfinished = @is_unfinished(last)
  if is_unfinished and @names_count(last, at) { return true }
  if @is_linked(at) or @has_zone_across(last, at) { return true }
  if last.end < at { return not is_unfinished and @starts_with_quantity(at) }

  // A bare number isn't a line by itself, as in "Spring⏎2027".
  @is_one_time(last, at) or @first_value(at) is some(:quantity(Quantity { unit: "", .. }))
}

const longest_value = 12

fn Lines.last_value(self, start: Int, end: Int) -> Last? {
  var last: Last? = none, at = max(start, end - longest_value)
  while at < end {
    if values.read_unplaced(@flat, at) is some(found) {
      last = Last { start: at, value: found.value, end: found.end }
      at = if found.end < end { @flat.skip(found.end, "-") } else { found.end }  // in a range
    } else {
      at += 1
    }
  }

  last
}

// The value here, if every line ended where it seems to.
fn Lines.alone(self, at: Int) -> Found<Value>? { values.read_unplaced(@apart, @places[at]) }

// Whether this is a quantity that would be another if its line went on, as in "Cite 5⏎UK cases".
fn Lines.is_unfinished(self, last: Last) -> Bool {
  last.value is :quantity(_) and @alone(last.start)?.value != last.value
}

// The value that starts this line, after any dash.
fn Lines.first_value(self, at: Int) -> Value? {
  values.read_unplaced(@apart, @apart.skip(@places[at], "-"))?.value
}

const links: Set<Text> = word_set("""
  a an the this your of in on at to for from by with and or per than between since until till
  through is are be , - ( / &
  """)

// Whether one line can't end as it does, or the next can't start as it does.
fn Lines.is_linked(self, at: Int) -> Bool {
  word = @flat.text(at - 1)
  if links.has(word) or @cannot_start(at) { return true }

  // As in "over⏎3 May", "next⏎Friday" or "Deadline:⏎Friday".
  @alone(at) is not none
    and (word == ":"
      or placing.may_lead_in(word)
      or word is "previous" | "following"
      or hints.may_lead(@flat, at - 1)
      or @follows_limit(at))
}

fn Lines.follows_limit(self, at: Int) -> Bool {
  @flat.kind(at - 1) is not some(:figures) and [1, 2, 3, 4].any(size => {
    qualifiers.read(@flat, at - size) is some(Found { value, end })
      and end == at
      and (value.is_limit or value is :deadline)
  })
}

const continuations: Set<Text> = word_set("to or and of than per ( ) , . ; : / & % ° + ±")

fn Lines.cannot_start(self, at: Int) -> Bool {
  if continuations.has(@flat.text(at)) { return true }

  // As in "500 words⏎MAXIMUM."
  end = trailing.skip(@flat, at)
  end > at
    and @apart.text(@places[end - 1] + 1) is "" | "\n" | "."
    and quantities.read(@flat, @flat.skip(end, ".")) is none
}

// A limit may be waiting for one, as in "Maximum length⏎500 words". A dash that touches it is a
// minus sign, unless it counts things or the line next to it has a dash too.
fn Lines.starts_with_quantity(self, at: Int) -> Bool {
  :quantity(_) = @first_value(at) else return false
  if @flat.text(at) != "-" { return @flat.text(at) is not "a" | "an" | "each" | "every" }
  is_measure = values.read_unplaced(@flat, at + 1)?.value.is_measure() == true
  (is_measure or not counts_things(@flat, at + 1))
    and not lists.is_among_dashes(@apart, @places[at])
}

// Whether the value that's read across this break is really one.
fn Lines.completes(self, last: Last, at: Int) -> Bool {
  // The next line has a better use for its words in "Groups of 4⏎May 3", but not in "3⏎May 5pm".
  if @alone(at) is some(own) and own.end > @places[last.end - 1] + 1 {
    rest = values.read_unplaced(@flat, last.end) else return false
    if own.end > @places[rest.end - 1] or rest.value is not :when(_) { return false }
  }

  is_count = @first_value(at) is some(:quantity(_)) and counts_things(@apart, @places[at])
  match last.value {
    // There's no date in "Due in May⏎20 samples", nor in "Week 3⏎May is busy".
    :when(_) | :placed(_, _) =>
      not is_count and not (last.start + 1 == at and values.label_at(@flat, at - 2) is not none)

    // No part is named in "Essay Question⏎A student claims" or "Use 10 slides⏎3 sources".
    :numbered(_, _) => {
      is_new =
        is_count or parts.starts_sentence(@flat, at) or @first_value(at) is some(:numbered(_, _))
      not (is_new and (parts.is_common_noun(@flat, at - 1) or @is_heading(at)))
    }

    // Nor is there one length of time in "Exam: 2 hours⏎10 minutes reading time".
    :quantity(_) if is_count and units.read(@flat, at - 1)?.value.is_time() == true =>
      @flat.text(last.start - 1) == "for" or not grammar.may_name_a_thing(@flat, last.end)

    // Nor are sources counted in "Length: 500⏎Sources: 5".
    :quantity(_) | :verbatim(_) => {
      is_bare = @alone(last.start)?.value is some(:quantity(Quantity { unit: "", .. }))
      not (is_bare and @is_ordinary_word(at)) or @names_count(last, at)
    }
  }
}

// Whether the label before this line ends a heading such as "Essay Question". One that stands alone
// goes on to a number, as in "Part⏎1 needs a plan".
fn Lines.is_heading(self, at: Int) -> Bool {
  lead = @flat.text(at - 2)
  if lead is "" | "\n" | "." { return parts.starts_sentence(@flat, at) }
  @flat.is_capitalized(at - 2) and not instructions.has(lead) and not links.has(lead)
}

// Whether this has a capital as the first word of any line would, unlike "UK" or "MB".
fn Lines.is_ordinary_word(self, at: Int) -> Bool {
  written = @flat.written(at, at + 1)
  written.size > 3 and written != written.upper_ascii()
}

const instructions: Set<Text> = word_set("""
  add analyse analyze answer ask attach attempt attend bring check choose cite collect compare
  complete describe discuss do draw email explain find finish give hand include interview keep list
  make pick prepare present provide read review see select send show solve start study submit take
  try upload use watch write
  """)

// Whether this line says what the last one's number counts, as in "Cite 5⏎UK cases". It doesn't in
// "Essay 2⏎Medieval kings", "Up to 4⏎Submit essays" or "Up to 4⏎Marks are given".
fn Lines.names_count(self, last: Last, at: Int) -> Bool {
  lead = @flat.text(last.start - 1)
  is_asked_for = instructions.has(lead) or lead is "to" | "and" or @follows_limit(last.start)
  if not is_asked_for or instructions.has(@flat.text(at)) { return false }
  if @flat.kind(at) is not some(:word) { return @flat.text(at) == "-" or @names_size(at) }

  name = units.guess(@flat, at)
  if @flat.written(at, at + 1) == @flat.text(at).upper_ascii() { return true }

  next = @places[name.end - 1] + 1
  grammar.is_plural(@flat, name.start)
    and @apart.text(next) != ":"
    and (name.start > at or @apart.kind(next) is not some(:word))
}

// As in "two⏎500-word essays".
fn Lines.names_size(self, at: Int) -> Bool {
  size = numbers.read(@flat, at) else return false
  @flat.text(size.end) == "-"
    and units.read(@flat, size.end) is some(unit)
    and grammar.is_plural(@flat, unit.end)
}

// Whether the line ends in a limit that's for something before it, and so limits nothing that
// follows. That's a quantity in "500 words max", and any noun in "Keep quotes to a minimum".
fn Lines.ends_in_spent_limit(self, last_value: Last?, at: Int) -> Bool {
  (@flat.text(at - 3), @flat.text(at - 2), @flat.text(at - 1)) is ("to", "a", "minimum")
    or (last_value is some(last)
      and @has_own_limit(last, at)
      and not (@is_unfinished(last) and @names_count(last, at)))
}

// Whether a limit follows this quantity, and is for it. The limit is for the next value in "2
// drafts at least⏎3 days before the exam".
fn Lines.has_own_limit(self, last: Last, at: Int) -> Bool {
  :quantity(quantity) = last.value else return false
  if quantities.read(@flat, at) is some(next)
      and (@flat.text(next.end) == "long" or trailing.sets_gap(@flat, next.end)) {
    return false
  }

  name = units.guess(@flat, last.end)
  is_named = name.base == quantity.unit and not instructions.has(@flat.text(name.start))
  end = if is_named { name.end } else { last.end }
  end < at and trailing.skip(@flat, end) == at
}

// As in "5pm⏎GMT" or "5pm Hong⏎Kong time".
fn Lines.has_zone_across(self, last: Last, at: Int) -> Bool {
  last.value is :when(:minute_of_day(_))
    and periods.zone(@flat, last.end) is some(zone)
    and zone.end > at
}

// Whether this line has the rest of a time, as in "5pm⏎Friday", "Friday⏎3 May" or "3 May⏎–9 May".
fn Lines.is_one_time(self, last: Last, at: Int) -> Bool {
  match (last.value, @first_value(at)) {
    (:when(_), some(:when(_))) if @flat.text(at) == "-" =>
      not lists.is_among_dashes(@apart, @places[at])
    (:when(:minute_of_day(_)), some(:when(:minute_of_day(_)))) => false
    (:when(:minute_of_day(_)), some(:when(_))) | (:when(_), some(:when(:minute_of_day(_)))) => true
    (:when(:weekday(_)), some(:when(:date(_)))) => true
    else => false
  }
}
