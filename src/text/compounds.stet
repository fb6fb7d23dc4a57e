// Reads a unit that has more than one part, such as "square metres", "N m" or "mg per ml". Only its
// first part converts, and only if that isn't an area or a volume.
import ./grammar { after_hyphen, may_name_a_thing }
import ./symbols
import ./tokens { Found, Tokens }
import ./trailing
import ./units { Guess }

// One of this is `factor` of `base`. It `is_interrupted` if other words stand among its own.
pub data Compound { base: Text, factor: Int, end: Int, is_interrupted: Bool }

const longest_substance = 3

pub fn read(tokens: Tokens, at: Int) -> Compound? {
  plain = units.guess(tokens, at)
  start = after_hyphen(tokens, at)
  joined =
    product(tokens, units.after_description(tokens, at)) else first_power(tokens, start, plain.end)
  first = joined else plain

  // As in "5 mg of salt per litre".
  var per_at = first.end
  if joined is not none or measure(tokens, first.start) is not none {
    per_at = tokens.skip(per_at, "of")
    while per_at <= first.end + longest_substance and may_name_a_thing(tokens, per_at) {
      per_at += 1
    }
  }

  per_at = trailing.skip(tokens, per_at)  // as in "5 mg or less per litre"
  per = divisors(tokens, per_at)
  if per.value == "" and joined is none { return none }

  end = if per.value == "" { first.end } else { per.end }
  is_interrupted = first.start > start or (per.value != "" and per_at > first.end)
  Compound { base: first.base + per.value, factor: first.factor, end, is_interrupted }
}

// Reads "N m" or "kg·m".
fn product(tokens: Tokens, at: Int) -> Guess? {
  Found { value: name, end } = try symbols.read(tokens, at)
  if units.read(tokens, at)?.value is some(unit)
      and name.strip_prefix("{unit.name}·") is some(rest) {
    return Guess { base: "{unit.base}·{rest}", factor: unit.factor, start: at, end }
  }

  Guess { base: name, start: at, end }
}

// "Square" may come after other words, as in "5 full square metres".
fn first_power(tokens: Tokens, from: Int, to: Int) -> Guess? {
  for at in from..to {
    found = powered(tokens, at) else continue
    return Guess { base: found.value, start: at, end: found.end }
  }

  none
}

// Reads "per kg per ml" as "/kilogram/millilitre", and returns "" if there's nothing like that.
pub fn divisors(tokens: Tokens, at: Int) -> Found<Text> {
  var found = Found<Text> { value: "", end: at }
  while divisor(tokens, found.end) is some(unit) {
    found.value.add("/{unit.value}")
    found.end = unit.end
  }

  found
}

fn divisor(tokens: Tokens, at: Int) -> Found<Text>? {
  match tokens.text(at) {
    "per" | "/" if tokens.text(at + 1) == "(" => {  // as in W/(m K)
      inner = try symbols.read(tokens, at + 2)
      Found { ..inner, end: tokens.skip(inner.end, ")") }
    }
    "per" | "/" =>
      symbols.read(tokens, at + 1) else (powered(tokens, at + 1) else measure(tokens, at + 1))

    // "Per day" is a value by itself. "Per second" isn't, so its other wordings are needed here.
    "a" | "each" | "every"
      if tokens.text(at + 1) == "second" and not may_name_a_thing(tokens, at + 2) => Found {
        value: "second",
        end: at + 2,
      }
    else => none
  }
}

// Reads "square metres", "sq. m", "cm³" or "metres squared".
fn powered(tokens: Tokens, at: Int) -> Found<Text>? {
  word = tokens.text(at)
  if word is "square" | "sq" | "cubic" {
    next = if word == "sq" { tokens.skip(at + 1, ".") } else { after_hyphen(tokens, at + 1) }
    unit = try (measure(tokens, next) else any_name(tokens, next))
    return Found {
      value: "{if word == "cubic" { word } else { "square" }} {unit.value}",
      end: unit.end,
    }
  }

  unit = try measure(tokens, at)
  sign_at = tokens.skip(unit.end, "^")
  power = match tokens.text(sign_at) {
    "squared" => "square"
    "cubed" => "cubic"
    "2" if tokens.is_joined(sign_at) => "square"
    "3" if tokens.is_joined(sign_at) => "cubic"
    else => return none
  }

  Found { value: "{power} {unit.value}", end: sign_at + 1 }
}

// Reads a unit of measure. A page, a person or a day isn't one.
fn measure(tokens: Tokens, at: Int) -> Found<Text>? {
  if units.read(tokens, at) is some(Found { value: unit, end }) {
    is_other = unit.is_counted() or (unit.is_time() and unit is not :second)
    return if is_other { none } else { Found { value: unit.name, end } }
  }

  if tokens.text(at) == "s" { return Found { value: "second", end: at + 1 } }
  found = try any_name(tokens, at)

  // Initials may describe the next word, as in "per EU country".
  is_initials = found.value.size == 2
    and found.value == found.value.upper_ascii()
    and may_name_a_thing(tokens, found.end)
  is_measure = (units.is_abbreviation(tokens.text(at)) and not is_initials)
    or units.is_other_measure(found.value)
  if is_measure { found } else { none }
}

fn any_name(tokens: Tokens, at: Int) -> Found<Text>? {
  if not may_name_a_thing(tokens, at) { return none }
  word = tokens.text(at)
  value: Text = if units.is_abbreviation(word) {
    tokens.written(at, at + 1)
  } else if word == "feet" {
    "foot"
  } else {
    grammar.singular(word) else word
  }

  Found { value, end: at + 1 }
}
