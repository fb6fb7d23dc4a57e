// Tells which values are points in time, since "from 3 May" is a limit and "from 3 books" isn't.
import ./amount { Amount }
import ./dates
import ./numbers
import ./quantities { Quantity }
import ./tokens { Found, Tokens }
import ./units
import ./values { Value }

// Whether this is a date, a time or a year, in any form.
pub fn is_time(tokens: Tokens, found: Found<Value>) -> Bool {
  match found.value {
    :when(_) => true
    :quantity(_) if year(tokens, found) is not none => true
    :numbered("", _) => tokens.text(found.end - 1) is "st" | "nd" | "rd" | "th"
      and not units.may_name_a_thing(tokens, found.end)
    else => found.value.is_other_time()
  }
}

// A year is read as a number, which may be taken to count the next word, as in "2015 written by".
// This returns it without that word, or none if it does count something, as in "2000 people".
pub fn year(tokens: Tokens, found: Found<Value>) -> Value? {
  :quantity(quantity) = found.value else return none
  number = try numbers.digits(tokens.text(found.end - 1))
  next = tokens.text(found.end)
  counts_nothing = quantity.unit == "" or quantity.unit == next or next.ends_with("ing")
  if dates.is_year(number)
      and counts_nothing
      and tokens.text(found.end - 2) is not "£" | "$" | "€" {
    :quantity(Quantity { amount: Amount(number), unit: "" })
  } else {
    none
  }
}

pub const lead_in: List<Text> = [
  "the", "this", "next", "last", "final", "first", "second", "third", "fourth", "start",
  "beginning", "middle", "end", "of", "early", "mid", "late", "-",
]

pub const longest_lead_in = 5

// Where the time is that's named here, after any words such as "the end of".
pub fn find(tokens: Tokens, from: Int) -> Int? {
  for at in from..=from + longest_lead_in {
    if values.read(tokens, at) is some(found) and is_time(tokens, found) { return at }
    if not lead_in.has(tokens.text(at)) { break }
  }

  none
}

// Where the date is that goes with this time, or the time that goes with this date.
pub fn rest_of(tokens: Tokens, found: Found<Value>) -> Int? {
  var next = found.end
  for filler in [",", "on", "at", "the"] { next = tokens.skip(next, filler) }
  if found.value is :when(_) and dates.read(tokens, next) is not none { next } else { none }
}

// If the word here is a "since" or a "from" that sets a limit, returns where its time is.
pub fn since(tokens: Tokens, at: Int) -> Int? {
  if tokens.text(at) == "since" {
    // "Since 2015 researchers have found" doesn't count researchers.
    next = tokens.skip(at + 1, "the")
    has_year = numbers.digits(tokens.text(next)) is some(number) and dates.is_year(number)
    return if has_year and units.read(tokens, next + 1) is none {
      next
    } else {
      find(tokens, at + 1)
    }
  }

  if tokens.text(at) != "from" { return none }
  start = try find(tokens, at + 1)
  found = try values.read(tokens, start)
  is_name = tokens.text(start - 1) == "the" and year(tokens, found) is not none  // the 2015 report
  if is_name or starts_range(tokens, found) { none } else { start }
}

// As in "9am on Monday to 5pm on Friday", "Monday morning till Friday" or "March 10 to 20".
fn starts_range(tokens: Tokens, first: Found<Value>) -> Bool {
  var last = first
  while rest_of(tokens, last) is some(next) { last = values.read(tokens, next) else break }

  for at in last.end..=last.end + 1 {
    if tokens.text(at) is "-" | "to" | "until" | "till" | "through" {
      next = tokens.skip(at + 1, "to")
      return find(tokens, next) is not none or quantities.read(tokens, next)?.value.unit == ""
    }

    if not units.may_name_a_thing(tokens, at) { break }
  }

  false
}
