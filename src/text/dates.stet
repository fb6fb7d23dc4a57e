// Reads dates, days of the week and times of day.
import time
import ./numbers
import ./quantities { rest_of_range }
import ./tokens { Found, Tokens }
import ./units

// A date has just the parts that were written, so 12 March isn't 12 March 2027.
pub data Date { year: Int?, month: Int, day: Int? }

pub type When =
  | date(Date)
  | unclear_date(first: Int, second: Int, year: Int)  // 03/04/2027 may be in March or in April.
  | weekday(Int)                                      // Monday is 1.
  | minute_of_day(Int)

pub fn read(tokens: Tokens, at: Int) -> Found<When>? {
  if time_of_day(tokens, at) is some(minute) {
    return Found { value: :minute_of_day(minute.value), end: minute.end }
  }

  day = weekday(tokens, at) else return date(tokens, at)

  // The day of the week adds nothing to a whole date that falls on it.
  if date(tokens, tokens.skip(tokens.skip(at + 1, ","), "the")) is some(found)
      and weekday_of(found.value) == day {
    return found
  }

  Found { value: :weekday(day), end: at + 1 }
}

fn weekday_of(when: When) -> Int? {
  :date(Date { year, month, day }) = when else return none
  (try time.Date.of(try year, month, try day)).weekday()
}

fn date(tokens: Tokens, at: Int) -> Found<When>? {
  Found { value, end } =
    (day_first(tokens, at) else month_first(tokens, at)) else return in_figures(tokens, at)
  Found { value: :date(value), end }
}

// Reads 12 March, or the twelfth of March 2027.
fn day_first(tokens: Tokens, at: Int) -> Found<Date>? {
  day = try day_of_month(tokens, at)

  // In "3 to 5 March", the 3 is in March too.
  last_day = if rest_of_range(tokens, at, day.end) is some(next) {
    day_of_month(tokens, next)
  } else {
    none
  }

  month_at = tokens.skip((last_day else day).end, "of")
  month = try month_number(tokens, month_at)
  year = year_after(tokens, month_at + 1)
  end = if last_day is none { year?.end else (month_at + 1) } else { day.end }
  Found { value: Date { year: year?.value, month, day: day.value }, end }
}

// Reads March, March 2027, or Mar. 12th, 2027.
fn month_first(tokens: Tokens, at: Int) -> Found<Date>? {
  month = try month_number(tokens, at)
  is_short = not months.has(tokens.text(at))
  next = if is_short { tokens.skip(at + 1, ".") } else { at + 1 }
  day = day_of_month(tokens, tokens.skip(next, "the"))
  year = year_after(tokens, day?.end else next)
  end = (year else day)?.end

  // By itself, Jan is more likely to be a person.
  if end is none and is_short { return none }
  Found { value: Date { year: year?.value, month, day: day?.value }, end: end else (at + 1) }
}

// Reads 2027-03-25, 25/03/2027 or 3.25.2027.
fn in_figures(tokens: Tokens, at: Int) -> Found<When>? {
  if tokens.kind(at) is not some(:figures) { return none }
  has_dashes =
    tokens.text(at + 1) == "-" and tokens.text(at + 3) == "-" and tokens.is_joined(at + 4)
  end = if has_dashes { at + 5 } else { at + 1 }
  parts = tokens.written(at, end).split_in(separators).map(part => numbers.digits(part))
  [some(first), some(second), some(third)] = parts else return none

  (year, month, day) = if is_year(first) {
    (first, second, third)
  } else if first > 12 or first == second {
    (third, second, first)
  } else if second > 12 {
    (third, first, second)
  } else {
    return if is_year(third) {
      Found { value: :unclear_date(first, second, third), end }
    } else {
      none
    }
  }

  if not is_year(year) or time.Date.of(year, month, day) is none { return none }
  Found { value: :date(Date { year, month, day }), end }
}

const separators = ascii_set("-/.")

pub fn is_year(number: Int) -> Bool { 1000 <= number <= 9999 }

fn day_of_month(tokens: Tokens, at: Int) -> Found<Int>? {
  day = try (numbers.ordinal(tokens, at) else numbers.whole(tokens, at))
  if 1 <= day.value <= 31 and units.read(tokens, day.end) is none { day } else { none }
}

// There's no year in "by 12 March, 2000 words".
fn year_after(tokens: Tokens, at: Int) -> Found<Int>? {
  next = tokens.skip(at, ",")
  value = try numbers.digits(tokens.text(next))
  if is_year(value) and units.read(tokens, next + 1) is none {
    Found { value, end: next + 1 }
  } else {
    none
  }
}

const months: List<Text> = [
  "january", "february", "march", "april", "may", "june",
  "july", "august", "september", "october", "november", "december",
]

const weekdays: List<Text> = [
  "monday", "tuesday", "wednesday", "thursday", "friday", "saturday", "sunday",
]

fn month_number(tokens: Tokens, at: Int) -> Int? { place_among(months, tokens, at) }

fn weekday(tokens: Tokens, at: Int) -> Int? { place_among(weekdays, tokens, at) }

// Finds a name, its plural or its first few letters, and counts from 1.
fn place_among(names: [Text], tokens: Tokens, at: Int) -> Int? {
  word = tokens.text(at)
  is_ordinary_word = word is "may" | "mar" | "sat" | "sun" | "wed" and not tokens.is_capitalized(at)
  if is_ordinary_word { return none }

  is_short = word.size == 3 or word is "sept" | "tues" | "thur" | "thurs"
  1 + try names.find_where(
    name => name == word.trim_suffix("s") or (is_short and name.starts_with(word))
  )
}

const noon = 12 * 60

// Reads 5pm, 5.30 p.m., 17:30 or noon. Midnight ends a day, and so isn't the 00:00 that starts it.
fn time_of_day(tokens: Tokens, at: Int) -> Found<Int>? {
  name_at = if tokens.text(at) is "12" | "12:00" { at + 1 } else { at }
  if tokens.text(name_at) is "noon" | "midday" { return Found { value: noon, end: name_at + 1 } }
  if tokens.text(name_at) == "midnight" { return Found { value: 2 * noon, end: name_at + 1 } }

  minute = try clock_face(tokens.text(at))
  if 60 <= minute < noon + 60 {
    if half_of_day(tokens, at + 1) is some(half) {
      return Found { value: half.value + minute % noon, end: half.end }
    }

    if half_from_range(tokens, at, minute) is some(half) {
      return Found { value: half + minute % noon, end: at + 1 }
    }
  }

  // 05:00 is on the 24-hour clock, but 5:00 may be in the afternoon.
  if tokens.text(at).find(':') == 2 { Found { value: minute, end: at + 1 } } else { none }
}

// The minutes in 5, 5.30 or 17:30.
fn clock_face(text: Str) -> Int? {
  (hours, minutes) = text.cut(if text.has(':') { ':' } else { '.' })
  if hours.size > 2 or (minutes else "00").size != 2 { return none }
  (hour, minute) = (try numbers.digits(hours), try numbers.digits(minutes else "00"))
  if hour < 24 and minute < 60 { hour * 60 + minute } else { none }
}

const halves: Map<Text, Int> = Map.of_pairs([
  ("am", 0),
  ("a . m .", 0),
  ("a . m", 0),
  ("pm", noon),
  ("p . m .", noon),
  ("p . m", noon),
])

// Reads am or pm, as the minute at which it starts.
fn half_of_day(tokens: Tokens, at: Int) -> Found<Int>? { tokens.phrase(at, halves) }

// The half of the day that a range starts in, which is pm for 2-4pm and am for 11-1pm.
fn half_from_range(tokens: Tokens, at: Int, minute: Int) -> Int? {
  next = try rest_of_range(tokens, at, at + 1)
  (last_minute, half) = (try clock_face(tokens.text(next)), try half_of_day(tokens, next + 1))
  if minute % noon <= last_minute % noon { half.value } else { noon - half.value }
}
