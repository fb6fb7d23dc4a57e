// Tells which values are points in time, since "from 3 May" is a limit and "from 3 books" isn't.
import ./amount { Amount }
import ./dates
import ./grammar
import ./numbers
import ./periods
import ./placing
import ./quantities { Quantity }
import ./tokens { Found, Tokens }
import ./units
import ./values { Value }

// The ways to write a time. One that `is_definite` could be taken for a deadline wherever it
// stands. One that `can_pair` makes a range or a longer time with another, as in "5pm tomorrow".
pub table Form | is_definite: Bool | can_pair: Bool {
  dated        | true              | true   // 3 May, Friday or 5pm
  named        | true              | true   // tomorrow, next week or summer
  stretch      | false             | true   // the weekend or the end of term
  numbered     | true              | false  // week 3, 5:30 or 5 o'clock
}

// Returns none unless the value is a time by itself, whatever is around it.
pub fn form_of(value: Value) -> Form? {
  match value {
    :when(_) => :dated
    :placed(_, time) => if form_of(time)?.is_definite == true { :named } else { :stretch }
    :quantity(quantity) if quantity.unit == "o'clock" => :numbered
    :numbered("day" | "week" | "term" | "semester" | "year", _) => :numbered
    :verbatim(text) => form_of_text(text)
    :quantity(_) | :numbered(_, _) => none
  }
}

fn form_of_text(text: Str) -> Form? {
  // 5:30 may be in either half of the day, so it isn't a `When`. 2:1 is a grade.
  if text.cut(':').1?.size == 2 { return :numbered }

  match text.cut(' ').0 {
    "today" | "tonight" | "tomorrow" | "yesterday" | "this" | "next" | "last" => :named
    "previous" | "same" => :stretch
    _ if periods.is_season(text) => :named
    _ if is_name_of_stretch(text) => :stretch
    else => none  // as for "every other week" or "a few days"
  }
}

fn is_name_of_stretch(text: Str) -> Bool {
  text is "term" | "semester" | "module" | "course" | "weekend" | "morning" | "afternoon"
      | "evening"
    or units.Unit.from_name(text)?.is_time() == true
}

// Whether this is a time in any form. For a year, or "the 3rd", that goes by the words around it.
pub fn is_time(tokens: Tokens, found: Found<Value>) -> Bool {
  match found.value {
    :quantity(_) if year(tokens, found) is not none => true
    :numbered("", _) => tokens.text(found.end - 1) is "st" | "nd" | "rd" | "th"
      and not grammar.may_name_a_thing(tokens, found.end)
    else => form_of(found.value) is not none
  }
}

pub fn can_pair(value: Value) -> Bool { form_of(value)?.can_pair == true }

pub fn is_month(value: Value) -> Bool { value is :when(:date(date)) and date.day is none }

// A year is read as a number, which may be taken to count the next word, as in "2015 written by".
// This returns it without that word, or none if it does count something, as in "2000 people".
pub fn year(tokens: Tokens, found: Found<Value>) -> Value? {
  :quantity(quantity) = found.value else return none
  number = try numbers.digits(tokens.text(found.end - 1))
  next = tokens.text(found.end)
  counts_nothing = quantity.unit == "" or quantity.unit == next or next.ends_with("ing")
  if dates.is_year(number)
      and counts_nothing
      and tokens.text(found.end - 2) is not "£" | "$" | "€" {
    :quantity(Quantity { amount: Amount(number), unit: "" })
  } else {
    none
  }
}

// Where the time is that's named here, after any words such as "this".
pub fn find(tokens: Tokens, from: Int) -> Int? {
  for at in from..=from + placing.longest_lead_in {
    if values.read(tokens, at) is some(found) and is_time(tokens, found) { return at }
    if not placing.may_lead_in(tokens.text(at)) { break }
  }

  none
}

// Where the date is that goes with this time, or the time that goes with this date.
pub fn rest_of(tokens: Tokens, found: Found<Value>) -> Int? {
  var next = found.end
  for filler in [",", "on", "at", "the"] { next = tokens.skip(next, filler) }
  if found.value is :when(_) | :placed(_, _) and dates.read(tokens, next) is not none {
    return next
  }

  // As in "the last Friday in May" or "the first week of May".
  if tokens.text(found.end) is "in" | "of" {
    is_in_month = found.value is :placed(_, :when(:weekday(_)))
      or (tokens.text(found.end - 1) is "day" | "week" and is_time(tokens, found))
    is_month_next = values.read(tokens, found.end + 1)?.value is some(month) and is_month(month)
    return if is_in_month and is_month_next { found.end + 1 } else { none }
  }

  // As in "5pm next Friday" or "tomorrow at noon".
  if tokens.text(found.end) == "," or not can_pair(found.value) { return none }
  if can_pair((try values.read(tokens, next)).value) { next } else { none }
}

// If the word here is a "since" or a "from" that sets a limit, returns where its time is.
pub fn since(tokens: Tokens, at: Int) -> Int? {
  if tokens.text(at) == "since" {
    // "Since 2015 researchers have found" doesn't count researchers.
    next = tokens.skip(at + 1, "the")
    has_year = numbers.digits(tokens.text(next)) is some(number) and dates.is_year(number)
    return if has_year and units.read(tokens, next + 1) is none {
      next
    } else {
      find(tokens, at + 1)
    }
  }

  if tokens.text(at) != "from" { return none }
  start = try find(tokens, at + 1)
  found = try values.read(tokens, start)
  is_name = tokens.text(start - 1) == "the" and year(tokens, found) is not none  // the 2015 report
  describes_next = found.value is :verbatim(_)  // the morning session
    and form_of(found.value) is some(:stretch)
    and not units.ends_amount(tokens, found.end)
  if is_name or describes_next or starts_range(tokens, found) { none } else { start }
}

// As in "9am on Monday to 5pm on Friday", "Monday morning till Friday" or "March 10 to 20".
fn starts_range(tokens: Tokens, first: Found<Value>) -> Bool {
  var last = first
  while rest_of(tokens, last) is some(next) { last = values.read(tokens, next) else break }

  for at in last.end..=last.end + 1 {
    if tokens.text(at) is "-" | "to" | "until" | "till" | "through" {
      next = tokens.skip(at + 1, "to")
      return find(tokens, next) is not none or quantities.read(tokens, next)?.value.unit == ""
    }

    if not grammar.may_name_a_thing(tokens, at) { break }
  }

  false
}
