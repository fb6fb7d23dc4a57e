// Tells which values are points in time, since "from 3 May" is a limit and "from 3 books" isn't.
import ./amount { Amount }
import ./dates
import ./numbers
import ./periods
import ./placing
import ./quantities { Quantity }
import ./tokens { Found, Tokens }
import ./units
import ./values { Value }

// Whether this is a date, a time or a year, in any form.
pub fn is_time(tokens: Tokens, found: Found<Value>) -> Bool {
  match found.value {
    :when(_) => true
    :quantity(_) if year(tokens, found) is not none => true
    :numbered("", _) => tokens.text(found.end - 1) is "st" | "nd" | "rd" | "th"
      and not units.may_name_a_thing(tokens, found.end)
    else => is_in_words(found.value) or found.value.is_other_time()
  }
}

// Whether this is a time such as "tomorrow", "the weekend" or "the end of term".
fn is_in_words(value: Value) -> Bool {
  match value {
    :placed(_, _) => true
    :verbatim(text) =>
      periods.is_period(text) or (value.is_other_time() and not values.is_clock_time(text))
    else => false
  }
}

pub fn is_date_or_in_words(value: Value) -> Bool { value is :when(_) or is_in_words(value) }

pub fn is_month(value: Value) -> Bool { value is :when(:date(date)) and date.day is none }

// A year is read as a number, which may be taken to count the next word, as in "2015 written by".
// This returns it without that word, or none if it does count something, as in "2000 people".
pub fn year(tokens: Tokens, found: Found<Value>) -> Value? {
  :quantity(quantity) = found.value else return none
  number = try numbers.digits(tokens.text(found.end - 1))
  next = tokens.text(found.end)
  counts_nothing = quantity.unit == "" or quantity.unit == next or next.ends_with("ing")
  if dates.is_year(number)
      and counts_nothing
      and tokens.text(found.end - 2) is not "£" | "$" | "€" {
    :quantity(Quantity { amount: Amount(number), unit: "" })
  } else {
    none
  }
}

// Where the time is that's named here, after any words such as "this".
pub fn find(tokens: Tokens, from: Int) -> Int? {
  for at in from..=from + placing.longest_lead_in {
    if values.read(tokens, at) is some(found) and is_time(tokens, found) { return at }
    if not placing.may_lead_in(tokens.text(at)) { break }
  }

  none
}

// Where the date is that goes with this time, or the time that goes with this date.
pub fn rest_of(tokens: Tokens, found: Found<Value>) -> Int? {
  var next = found.end
  for filler in [",", "on", "at", "the"] { next = tokens.skip(next, filler) }
  if found.value is :when(_) | :placed(_, _) and dates.read(tokens, next) is not none {
    return next
  }

  // As in "the last Friday in May" or "the first week of May".
  if tokens.text(found.end) is "in" | "of" {
    is_in_month = found.value is :placed(_, :when(:weekday(_)))
      or (tokens.text(found.end - 1) is "day" | "week" and is_time(tokens, found))
    is_month_next = values.read(tokens, found.end + 1)?.value is some(month) and is_month(month)
    return if is_in_month and is_month_next { found.end + 1 } else { none }
  }

  // As in "5pm next Friday" or "tomorrow at noon".
  if tokens.text(found.end) == "," or not is_date_or_in_words(found.value) { return none }
  if is_date_or_in_words((try values.read(tokens, next)).value) { next } else { none }
}

// If the word here is a "since" or a "from" that sets a limit, returns where its time is.
pub fn since(tokens: Tokens, at: Int) -> Int? {
  if tokens.text(at) == "since" {
    // "Since 2015 researchers have found" doesn't count researchers.
    next = tokens.skip(at + 1, "the")
    has_year = numbers.digits(tokens.text(next)) is some(number) and dates.is_year(number)
    return if has_year and units.read(tokens, next + 1) is none {
      next
    } else {
      find(tokens, at + 1)
    }
  }

  if tokens.text(at) != "from" { return none }
  start = try find(tokens, at + 1)
  found = try values.read(tokens, start)
  is_name = tokens.text(start - 1) == "the" and year(tokens, found) is not none  // the 2015 report
  describes_next = found.value is :verbatim(text)  // the morning session
    and periods.is_period(text)
    and not units.ends_amount(tokens, found.end)
  if is_name or describes_next or starts_range(tokens, found) { none } else { start }
}

// As in "9am on Monday to 5pm on Friday", "Monday morning till Friday" or "March 10 to 20".
fn starts_range(tokens: Tokens, first: Found<Value>) -> Bool {
  var last = first
  while rest_of(tokens, last) is some(next) { last = values.read(tokens, next) else break }

  for at in last.end..=last.end + 1 {
    if tokens.text(at) is "-" | "to" | "until" | "till" | "through" {
      next = tokens.skip(at + 1, "to")
      return find(tokens, next) is not none or quantities.read(tokens, next)?.value.unit == ""
    }

    if not units.may_name_a_thing(tokens, at) { break }
  }

  false
}
