// Reads a quantity: a number, and what it counts or measures.
import ./amount { Amount }
import ./articles
import ./compounds
import ./grammar
import ./numbers
import ./symbols
import ./tokens { Found, Tokens }
import ./units { Guess, Unit }

// `unit` is a base unit, so an hour and a half equals 90 minutes.
pub data Quantity { amount: Amount, unit: Text, is_negative: Bool = false }

pub fn read(tokens: Tokens, at: Int) -> Found<Quantity>? {
  Found { value, end } = try signed(tokens, at)
  per = compounds.divisors(tokens, end)  // as in £5 per kg
  Found { value: Quantity { ..value, unit: value.unit + per.value }, end: per.end }
}

fn signed(tokens: Tokens, at: Int) -> Found<Quantity>? {
  if not is_minus_sign(tokens, at) {
    found = money(tokens, at) else counted(tokens, at)
    return found else (one_period(tokens, at) else articles.read(tokens, at))
  }

  Found { value, end } = try (money(tokens, at + 1) else counted(tokens, at + 1))
  Found { value: Quantity { ..value, is_negative: true }, end }
}

// If the value from `start` to `end` may begin a range, returns where the range's other value
// would be.
pub fn rest_of_range(tokens: Tokens, start: Int, end: Int) -> Int? {
  match tokens.text(end) {
    "-" | "to" | "until" => end + 1
    "and" if tokens.text(start - 1) == "between" => end + 1
    else => none
  }
}

// Whether the number here plainly counts the words after it, and so isn't a day, a year or a part.
// It does in "20 soil samples", "1 essay" and "3-5 pages", but not in "2027 via emails".
pub fn counts_things(tokens: Tokens, at: Int) -> Bool {
  number = numbers.read(tokens, at) else return false
  next = distant_unit_at(tokens, at, number.end)
  word = tokens.text(next)
  if units.read(tokens, next) is not none { return true }
  if word is "via" | "through" | "online" or word.ends_with("ing") { return false }

  is_adjective = grammar.after_hyphen(tokens, next) > next
  if is_adjective { return grammar.may_name_a_thing(tokens, next + 1) }
  name = units.guess(tokens, next)
  grammar.may_name_a_thing(tokens, next)
    and (number.value == Amount(1)
      or grammar.is_plural(tokens, name.start)
      or units.read(tokens, name.start) is not none)
}

// A dash that starts a line is a bullet, and one that's joined to a word or figures is a hyphen.
fn is_minus_sign(tokens: Tokens, at: Int) -> Bool {
  if tokens.text(at) != "-" { return tokens.text(at) == "minus" }
  is_bullet = tokens.text(at - 1) is "" | "\n"
  is_hyphen = tokens.is_joined(at) and tokens.text(at - 1) is not "(" | "="
  tokens.is_joined(at + 1) and not is_bullet and not is_hyphen
}

fn measure(amount: Amount, unit: Unit) -> Quantity? {
  Quantity { amount: try amount.times(unit.factor), unit: unit.base }
}

const currency_codes: List<Text> = [
  "gbp", "eur", "usd", "aud", "cad", "nzd", "hkd", "sgd", "chf", "jpy", "cny", "inr", "zar",
]

// Reads a currency that comes before its amount, such as £, USD or the A$ in A$5.
fn currency_at(tokens: Tokens, at: Int) -> Found<Text>? {
  word = tokens.text(at)
  if tokens.text(at + 1) == "$" and tokens.is_joined(at + 1) and tokens.kind(at) is some(:word) {
    return Found { value: if word == "us" { "usd" } else { "{word}$" }, end: at + 2 }
  }

  is_sign = tokens.kind(at) is some(:symbol) and units.is_currency_sign(word)
  if not is_sign and not currency_codes.has(word) { return none }
  Found { value: units.read(tokens, at)?.value.base else word, end: at + 1 }
}

// Reads £5, or £5k.
fn money(tokens: Tokens, at: Int) -> Found<Quantity>? {
  currency = try currency_at(tokens, at)
  number = try number_at(tokens, at, currency.end)
  (scale, end) = match tokens.text(number.end) {
    "k" => (1_000, number.end + 1)
    "m" => (1_000_000, number.end + 1)
    "bn" => (1_000_000_000, number.end + 1)
    else => (1, number.end)
  }

  Found { value: Quantity { amount: try number.value.times(scale), unit: currency.value }, end }
}

// Reads the number of the quantity that begins at `start`.
fn number_at(tokens: Tokens, start: Int, at: Int) -> Found<Amount>? {
  Found { value, end } = try numbers.read(tokens, at)
  next = if tokens.text(end) == "or" {
    end + 1
  } else {
    rest_of_range(tokens, start, end) else return Found { value, end }
  }

  other_at = currency_at(tokens, next)?.end else next
  Found { value: numbers.with_scale_of(tokens, other_at, value), end }
}

fn counted(tokens: Tokens, at: Int) -> Found<Quantity>? {
  if repeats(tokens, at) is some(count) {
    return Found { value: Quantity { amount: Amount(count), unit: "time" }, end: at + 1 }
  }

  // "Each one" doesn't count anything.
  if tokens.text(at) == "one"
      and tokens.text(at - 1) == "each"
      and units.read(tokens, at + 1) is none {
    return none
  }

  number = try number_at(tokens, at, at)
  has_of_a = tokens.text(number.end) == "of" and tokens.text(number.end + 1) is "a" | "an"
  near_at = if has_of_a { number.end + 2 } else { number.end }
  unit_at = if has_of_a { near_at } else { distant_unit_at(tokens, at, number.end) }
  if compounds.read(tokens, unit_at) is some(unit) {
    // Any words in between are still to be read.
    end = if unit_at == near_at and not unit.is_interrupted { unit.end } else { number.end }
    return Found {
      value: Quantity { amount: try number.value.times(unit.factor), unit: unit.base },
      end,
    }
  }

  if units.read(tokens, near_at) is some(unit) { return with_remainder(tokens, number.value, unit) }

  is_one = number.value == Amount(1) and unit_at == number.end and tokens.text(unit_at) != "of"
  Guess { base, factor, .. } =
    units.guess(tokens, if has_of_a { number.end } else { unit_at }, is_one)
  Found { value: Quantity { amount: try number.value.times(factor), unit: base }, end: number.end }
}

const after_once: List<Text> = [
  "a", "per", "each", "every", "only", "or", "and", "in", "on", "by", "before", "after", "during",
]

fn repeats(tokens: Tokens, at: Int) -> Int? {
  match tokens.text(at) {
    "once" => {
      // Nothing is counted in "once you finish" or "all at once".
      starts_clause = tokens.kind(at + 1) is some(:word) and not after_once.has(tokens.text(at + 1))
      if starts_clause or tokens.text(at - 1) == "at" { none } else { 1 }
    }
    "twice" => 2
    "thrice" => 3
    else => none
  }
}

// Whether the ² or the like that's here belongs to the number that ends at `number_end`, as in "5
// or more cm²", and so isn't a number of its own.
pub fn is_power_of(tokens: Tokens, at: Int, number_end: Int) -> Bool {
  tokens.is_joined(at)
    and tokens.text(at) is "2" | "3"
    and compounds.read(tokens, distant_unit_at(tokens, number_end - 1, number_end)) is some(unit)
    and at < unit.end
}

// Where to look for the unit of the first number in "2 to 3 hours", "2 or more hours" or "2+
// hours".
fn distant_unit_at(tokens: Tokens, start: Int, end: Int) -> Int {
  is_choice = tokens.text(end) == "or"
  has_limit = is_choice and tokens.text(end + 1) is "more" | "fewer" | "less" | "so"
  name_at = if has_limit { end + 2 } else { end }

  // "Two 500-word essays" counts essays.
  if numbers.read(tokens, name_at) is some(size) and tokens.text(size.end) == "-" {
    return units.read(tokens, size.end)?.end else name_at
  }

  if has_limit { return name_at }

  next = if is_choice {
    end + 1
  } else {
    rest_of_range(tokens, start, end) else return tokens.skip(end, "+")
  }

  numbers.read(tokens, next)?.end else end
}

// Reads a length of time that has no number, such as "a week", "per day" or "daily".
fn one_period(tokens: Tokens, at: Int) -> Found<Quantity>? {
  unit: Found<Unit> = match tokens.text(at) {
    "a" | "an" | "per" | "each" | "every" | "/" =>
      units.read(tokens, at + 1) else return described_period(tokens, at + 1)
    "hourly" => Found { value: :hour, end: at + 1 }
    "daily" => Found { value: :day, end: at + 1 }
    "weekly" => Found { value: :week, end: at + 1 }
    "fortnightly" => Found { value: :fortnight, end: at + 1 }
    "monthly" => Found { value: :month, end: at + 1 }
    "yearly" | "annually" => Found { value: :year, end: at + 1 }
    else => return none
  }

  // "A second draft" isn't a length of time.
  if not unit.value.is_time() or unit.value is :second { return none }

  // Nor is "a min. of 5 pages".
  is_minimum = tokens.text(at) == "a"
    and tokens.text(at + 1) == "min"
    and tokens.text(tokens.skip(at + 2, ".")) == "of"
  if is_minimum { return none }

  // "A h" is an ampere hour.
  if symbols.read(tokens, at) is not none { return none }
  with_remainder(tokens, Amount(1), unit)
}

const period_words: List<Text> = [
  "full", "whole", "single", "further", "extra", "calendar", "working", "teaching", "school",
  "academic", "reading",
]

// Reads the rest of "a full day" or "each teaching week".
fn described_period(tokens: Tokens, at: Int) -> Found<Quantity>? {
  if not period_words.has(tokens.text(at)) { return none }
  if not (try units.read(tokens, at + 1)).value.is_time() { return none }
  Guess { base, factor, end, .. } = units.guess(tokens, at)
  part = fraction_after_unit(tokens, end) else Found { value: Amount(0), end }
  amount = try (try Amount(1).plus(part.value)).times(factor)
  Found { value: Quantity { amount, unit: base }, end: part.end }
}

// Adds what follows the unit in "1 hour and a half" or "1 hour 30 minutes".
fn with_remainder(tokens: Tokens, amount: Amount, unit: Found<Unit>) -> Found<Quantity>? {
  if fraction_after_unit(tokens, unit.end) is some(part) {
    return Found { value: try measure(try amount.plus(part.value), unit.value), end: part.end }
  }

  quantity = try measure(amount, unit.value)
  rest = smaller_part(tokens, tokens.skip(unit.end, "and"), unit.value)
    else return Found { value: quantity, end: unit.end }
  Found {
    value: Quantity { ..quantity, amount: try quantity.amount.plus(rest.value) },
    end: rest.end,
  }
}

// Reads "and a half", but not in "and a half-hour talk".
pub fn fraction_after_unit(tokens: Tokens, at: Int) -> Found<Amount>? {
  part = try numbers.added_fraction(tokens, at)
  if units.read(tokens, part.end) is none { part } else { none }
}

// Reads a length of time that's less than one of `larger`, in their base unit.
fn smaller_part(tokens: Tokens, at: Int, larger: Unit) -> Found<Amount>? {
  count = try numbers.whole(tokens, at)
  unit = try units.read(tokens, count.end)
  size = try count.value.checked_mul(unit.value.factor)
  is_part = larger.is_time() and unit.value.base == larger.base and size < larger.factor
  if is_part { Found { value: Amount(size), end: unit.end } } else { none }
}
