// Reads dates, days of the week and times of day.
import time
import ./lines
import ./numbers
import ./placing
import ./quantities { counts_things, rest_of_range }
import ./tokens { Found, Tokens }
import ./units

// A date has just the parts that were written, so 12 March isn't 12 March 2027.
pub data Date { year: Int?, month: Int, day: Int? }

pub type When =
  | date(Date)
  | unclear_date(first: Int, second: Int, year: Int)  // 03/04/2027 may be in March or in April.
  | weekday(Int)                                      // Monday is 1.
  | minute_of_day(Int)

pub fn read(tokens: Tokens, at: Int) -> Found<When>? {
  if time_of_day(tokens, at) is some(minute) {
    return Found { value: :minute_of_day(minute.value), end: minute.end }
  }

  day = weekday(tokens, at) else return date(tokens, at)

  // The day of the week adds nothing to a whole date that falls on it.
  if date(tokens, tokens.skip(tokens.skip(at + 1, ","), "the")) is some(found)
      and weekday_of(found.value) == day {
    return found
  }

  Found { value: :weekday(day), end: at + 1 }
}

fn weekday_of(when: When) -> Int? {
  :date(Date { year, month, day }) = when else return none
  (try time.Date.of(try year, month, try day)).weekday()
}

fn date(tokens: Tokens, at: Int) -> Found<When>? {
  named = day_first(tokens, at) else (month_first(tokens, at) else year_first(tokens, at))
  Found { value, end } = named else return in_figures(tokens, at)
  Found { value: :date(value), end }
}

// Reads 12 March, the twelfth of March 2027, or 12-Mar-27.
fn day_first(tokens: Tokens, at: Int) -> Found<Date>? {
  day = try day_of_month(tokens, at)

  // In "3 to 5 March", the 3 is in March too.
  last_day = if rest_of_range(tokens, at, day.end) is some(next) {
    day_of_month(tokens, next)
  } else {
    none
  }

  days_end = (last_day else day).end
  is_tight = is_separator(tokens, days_end)
  month_at = if is_tight { days_end + 1 } else { tokens.skip(days_end, "of") }
  month = try month_number(tokens, month_at)

  // The month has its own day in "Week 3-May 5".
  has_own_day =
    day_of_month(tokens, month_at + 1) is not none and time_of_day(tokens, month_at + 1) is none
  if is_tight and has_own_day { return none }

  year = year_after(tokens, month_at + 1) else short_year_after(tokens, month_at + 1, is_tight)
  end = if last_day is none { year?.end else (month_at + 1) } else { day.end }
  Found { value: Date { year: year?.value, month, day: day.value }, end }
}

// Reads March, March 2027, Mar 12th, 2027, or Mar/12/2027.
fn month_first(tokens: Tokens, at: Int) -> Found<Date>? {
  month = try month_number(tokens, at)

  // "March-5 April" is a range.
  has_own_month =
    day_of_month(tokens, at + 2) is some(it) and month_number(tokens, it.end) is not none
  is_tight = is_separator(tokens, at + 1) and not has_own_month
  day_at = if is_tight { at + 2 } else { tokens.skip(at + 1, "the") }
  if day_and_year(tokens.text(day_at)) is some((day, year)) and is_tight {
    return Found { value: Date { year, month, day }, end: day_at + 1 }
  }

  day = day_of_month(tokens, day_at)
  year = match day {
    some(Found { end, .. }) => year_after(tokens, end) else short_year_after(tokens, end, is_tight)
    none => year_after(tokens, at + 1)
  }

  Found {
    value: Date { year: year?.value, month, day: day?.value },
    end: (year else day)?.end else (at + 1),
  }
}

// Figures with a slash between them are one token.
fn day_and_year(text: Str) -> (Int, Int)? {
  (first, second) = text.cut('/')
  (day, year) = (try numbers.digits(first), try numbers.digits(try second))
  if 1 <= day <= 31 and (is_year(year) or second?.size == 2) { (day, year) } else { none }
}

// Reads 2027-Mar-12.
fn year_first(tokens: Tokens, at: Int) -> Found<Date>? {
  if not is_separator(tokens, at + 1) or not is_separator(tokens, at + 3) { return none }
  (year, month) = (try numbers.digits(tokens.text(at)), try month_number(tokens, at + 2))
  day = try day_of_month(tokens, at + 4)
  if is_year(year) {
    Found { value: Date { year, month, day: day.value }, end: day.end }
  } else {
    none
  }
}

// Whether this is a hyphen or a slash that stands for a space, as in 3/Nov/2027 or 3-Nov.-27.
fn is_separator(tokens: Tokens, at: Int) -> Bool {
  tokens.text(at) is "-" | "/"
    and tokens.is_joined(at + 1)
    and (tokens.is_joined(at)
      or (at > 0 and tokens.written(at - 1, at + 1).has('.') and is_short(tokens.text(at - 1))))
}

// Reads 2027-03-25, 25/03/2027 or 3.25.2027.
fn in_figures(tokens: Tokens, at: Int) -> Found<When>? {
  if tokens.kind(at) is not some(:figures) { return none }
  has_dashes =
    tokens.text(at + 1) == "-" and tokens.text(at + 3) == "-" and tokens.is_joined(at + 4)
  end = if has_dashes { at + 5 } else { at + 1 }
  parts = tokens.written(at, end).split_in(separators).map(part => numbers.digits(part))
  [some(first), some(second), some(third)] = parts else return none

  (year, month, day) = if is_year(first) {
    (first, second, third)
  } else if first > 12 or first == second {
    (third, second, first)
  } else if second > 12 {
    (third, first, second)
  } else {
    return if is_year(third) {
      Found { value: :unclear_date(first, second, third), end }
    } else {
      none
    }
  }

  if not is_year(year) or time.Date.of(year, month, day) is none { return none }
  Found { value: :date(Date { year, month, day }), end }
}

const separators = ascii_set("-/.")

pub fn is_year(number: Int) -> Bool { 1000 <= number <= 9999 }

fn day_of_month(tokens: Tokens, at: Int) -> Found<Int>? {
  day = try (numbers.ordinal(tokens, at) else numbers.whole(tokens, at))
  if 1 <= day.value <= 31 and units.read(tokens, day.end) is none { day } else { none }
}

// There's no year in "by 12 March, 2000 words".
fn year_after(tokens: Tokens, at: Int) -> Found<Int>? {
  next = if is_separator(tokens, at) { at + 1 } else { tokens.skip(at, ",") }
  value = try numbers.digits(tokens.text(next))
  if is_year(value) and units.read(tokens, next + 1) is none {
    Found { value, end: next + 1 }
  } else {
    none
  }
}

// Reads the 27 of 03-Nov-27 or "3 Nov 27", and leaves it without a century. `is_tight` says that
// the day is joined to its month, as it isn't in the range "Nov 10-20".
fn short_year_after(tokens: Tokens, at: Int, is_tight: Bool) -> Found<Int>? {
  next = if is_tight and is_separator(tokens, at) { at + 1 } else { at }
  value = try numbers.digits(tokens.text(next))
  is_year_here = if next > at {
    month_number(tokens, if is_separator(tokens, next + 1) { next + 2 } else { next + 1 }) is none
  } else {
    tokens.text(next + 1) is "" | "\n" | "." | "," | ";" | ")" | "at"
      or (tokens.text(next + 1) == "to" and month_number(tokens, next + 3) is not none)
  }

  if is_year_here and tokens.text(next).size == 2 { Found { value, end: next + 1 } } else { none }
}

// Takes out the full stop after a short month or weekday, unless it also ends the sentence.
pub fn without_stops(take tokens: Tokens) -> Tokens {
  stops = tokens.positions_where(at => is_short_stop(tokens, at) and goes_on(tokens, at))
  if stops.is_empty() { tokens } else { tokens.without(Set.of(stops)) }
}

// Whether this is the full stop in "Oct." or "Fri."
pub fn is_short_stop(tokens: Tokens, at: Int) -> Bool {
  tokens.text(at) == "."
    and tokens.is_joined(at)
    and is_short(tokens.text(at - 1))
    and tokens.text(at - 1) != "may"
    and (month_number(tokens, at - 1) else weekday(tokens, at - 1)) is not none
}

fn goes_on(tokens: Tokens, stop: Int) -> Bool {
  if tokens.text(stop + 1) is "," | ";" | ":" | "-" | "/" | "(" | ")" { return true }
  next = if lines.is_single_break(tokens, stop + 1) { stop + 2 } else { stop + 1 }
  if tokens.kind(next) is some(:word) and not tokens.is_capitalized(next) { return true }

  if weekday(tokens, stop - 1) is not none {
    figures_at = if month_number(tokens, next) is none {
      next
    } else {
      tokens.skip(tokens.skip(next + 1, "."), "\n")
    }

    return tokens.kind(figures_at) is some(:figures)
      and (read(tokens, next) is not none or not counts_things(tokens, figures_at))
  }

  if time_of_day(tokens, next) is not none { return true }
  if year_after(tokens, next) is not none { return not counts_things(tokens, next) }

  // No day follows in "3 Oct. 20 is the pass mark" or "the end of Oct. 20 samples are needed".
  day_end = if tokens.text(stop - 2) == "of" { stop - 2 } else { stop - 1 }
  has_day = [1, 2].any(size => day_of_month(tokens, day_end - size)?.end == day_end)
  if has_day {
    return short_year_after(tokens, next, is_tight: false) is not none
  }

  lead = tokens.text(stop - 2)
  may_be_whole = lead is "of" | "in" or placing.is_portion_adjective(lead)
  day_of_month(tokens, next) is not none and not (may_be_whole and counts_things(tokens, next))
}

const months: List<Text> = [
  "january", "february", "march", "april", "may", "june",
  "july", "august", "september", "october", "november", "december",
]

const weekdays: List<Text> = [
  "monday", "tuesday", "wednesday", "thursday", "friday", "saturday", "sunday",
]

fn month_number(tokens: Tokens, at: Int) -> Int? { place_among(months, tokens, at) }

fn weekday(tokens: Tokens, at: Int) -> Int? { place_among(weekdays, tokens, at) }

// Finds a name, its plural or its first few letters, and counts from 1. Nearly every word is tried,
// so its size and its first letter are looked at first.
fn place_among(names: [Text], tokens: Tokens, at: Int) -> Int? {
  word = tokens.text(at)
  if word.size < 3 { return none }

  is_ordinary_word = word is "may" | "mar" | "sat" | "sun" | "wed" and not tokens.is_capitalized(at)
  follows_day = is_separator(tokens, at - 1) and tokens.kind(at - 2) is some(:figures)
  follows_time_word = word is "mar" | "sat" | "wed"
    and tokens.text(at - 1) is "by" | "on" | "until" | "from" | "before" | "after" | "next" | "of"
  if is_ordinary_word and not follows_day and not follows_time_word { return none }

  stem = if word == "weds" { "wed" } else { word }
  (singular, is_cut) = (word.trim_suffix("s"), is_short(word))
  1 + try names.find_where(name => {
    name[0] == word[0] and (name == singular or (is_cut and name.starts_with(stem)))
  })
}

fn is_short(word: Str) -> Bool {
  word.size == 3 or word is "sept" | "tues" | "weds" | "thur" | "thurs"
}

const noon = 12 * 60

// Reads 5pm, 5.30 p.m., 17:30 or noon. Midnight ends a day, and so isn't the 00:00 that starts it.
fn time_of_day(tokens: Tokens, at: Int) -> Found<Int>? {
  name_at = if tokens.text(at) is "12" | "12:00" { at + 1 } else { at }
  if tokens.text(name_at) is "noon" | "midday" { return Found { value: noon, end: name_at + 1 } }
  if tokens.text(name_at) == "midnight" { return Found { value: 2 * noon, end: name_at + 1 } }

  minute = try clock_face(tokens.text(at))
  if 60 <= minute < noon + 60 {
    if half_of_day(tokens, at + 1) is some(half) {
      return Found { value: half.value + minute % noon, end: half.end }
    }

    if half_from_range(tokens, at, minute) is some(half) {
      return Found { value: half + minute % noon, end: at + 1 }
    }
  }

  // 05:00 is on the 24-hour clock, but 5:00 may be in the afternoon.
  if tokens.text(at).find(':') == 2 { Found { value: minute, end: at + 1 } } else { none }
}

// The minutes in 5, 5.30 or 17:30.
fn clock_face(text: Str) -> Int? {
  (hours, minutes) = text.cut(if text.has(':') { ':' } else { '.' })
  if hours.size > 2 or (minutes else "00").size != 2 { return none }
  (hour, minute) = (try numbers.digits(hours), try numbers.digits(minutes else "00"))
  if hour < 24 and minute < 60 { hour * 60 + minute } else { none }
}

const halves: Map<Text, Int> = Map.of_pairs([
  ("am", 0),
  ("a . m .", 0),
  ("a . m", 0),
  ("pm", noon),
  ("p . m .", noon),
  ("p . m", noon),
])

// Reads am or pm, as the minute at which it starts.
fn half_of_day(tokens: Tokens, at: Int) -> Found<Int>? { tokens.phrase(at, halves) }

// The half of the day that a range starts in, which is pm for 2-4pm and am for 11-1pm.
fn half_from_range(tokens: Tokens, at: Int, minute: Int) -> Int? {
  next = try rest_of_range(tokens, at, at + 1)
  (last_minute, half) = (try clock_face(tokens.text(next)), try half_of_day(tokens, next + 1))
  if minute % noon <= last_minute % noon { half.value } else { noon - half.value }
}
