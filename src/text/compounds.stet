// Reads a unit that has more than one part, such as "square metres" or "mg per ml". Only the unit
// before the "per" converts, and only if it isn't an area or a volume.
import ./tokens { Found, Tokens }
import ./trailing
import ./units { Guess, after_hyphen, may_name_a_thing }

// One of this is `factor` of `base`. It `has_gap` if other words stand among its own.
pub data Compound { base: Text, factor: Int, end: Int, has_gap: Bool }

const longest_substance = 3

pub fn read(tokens: Tokens, at: Int) -> Compound? {
  plain = units.guess(tokens, at)
  start = after_hyphen(tokens, at)

  // "Square" may come after other words, as in "5 full square metres".
  var first = plain, has_power = false
  for next in start..plain.end {
    found = powered(tokens, next) else continue
    first = Guess { base: found.value, factor: 1, start: next, end: found.end }
    has_power = true
    break
  }

  // As in "5 mg of salt per litre".
  var per_at = first.end
  if has_power or measure(tokens, first.start) is not none {
    per_at = tokens.skip(per_at, "of")
    while per_at <= first.end + longest_substance and may_name_a_thing(tokens, per_at) {
      per_at += 1
    }
  }

  per_at = trailing.skip(tokens, per_at)  // as in "5 mg or less per litre"
  per = divisors(tokens, per_at)
  if per.value == "" and not has_power { return none }

  end = if per.value == "" { first.end } else { per.end }
  has_gap = first.start > start or (per.value != "" and per_at > first.end)
  Compound { base: first.base + per.value, factor: first.factor, end, has_gap }
}

// Reads "per kg per ml" as "/kilogram/millilitre", and returns "" if there's nothing like that.
pub fn divisors(tokens: Tokens, at: Int) -> Found<Text> {
  var found = Found<Text> { value: "", end: at }
  while divisor(tokens, found.end) is some(unit) {
    found.value.add("/{unit.value}")
    found.end = unit.end
  }

  found
}

fn divisor(tokens: Tokens, at: Int) -> Found<Text>? {
  match tokens.text(at) {
    "per" | "/" => powered(tokens, at + 1) else measure(tokens, at + 1)

    // "Per day" is a value by itself. "Per second" isn't, so its other wordings are needed here.
    "a" | "each" | "every"
      if tokens.text(at + 1) == "second" and not may_name_a_thing(tokens, at + 2) => Found {
        value: "second",
        end: at + 2,
      }
    else => none
  }
}

// Reads "square metres", "sq. m", "cm³" or "metres squared".
fn powered(tokens: Tokens, at: Int) -> Found<Text>? {
  word = tokens.text(at)
  if word is "square" | "sq" | "cubic" {
    next = if word == "sq" { tokens.skip(at + 1, ".") } else { after_hyphen(tokens, at + 1) }
    unit = try (measure(tokens, next) else any_name(tokens, next))
    return Found {
      value: "{if word == "cubic" { word } else { "square" }} {unit.value}",
      end: unit.end,
    }
  }

  unit = try measure(tokens, at)
  sign_at = tokens.skip(unit.end, "^")
  power = match tokens.text(sign_at) {
    "squared" => "square"
    "cubed" => "cubic"
    "2" if tokens.is_joined(sign_at) => "square"
    "3" if tokens.is_joined(sign_at) => "cubic"
    else => return none
  }

  Found { value: "{power} {unit.value}", end: sign_at + 1 }
}

// Reads a unit of measure. A page, a person or a day isn't one.
fn measure(tokens: Tokens, at: Int) -> Found<Text>? {
  if units.read(tokens, at) is some(Found { value: unit, end }) {
    is_other = unit.is_counted() or (unit.is_time() and unit is not :second)
    return if is_other { none } else { Found { value: unit.name, end } }
  }

  if tokens.text(at) == "s" { return Found { value: "second", end: at + 1 } }
  found = try any_name(tokens, at)

  // Initials may describe the next word, as in "per EU country".
  is_initials = found.value.size == 2
    and found.value == found.value.upper_ascii()
    and may_name_a_thing(tokens, found.end)
  is_measure = (units.is_abbreviation(tokens.text(at)) and not is_initials)
    or units.is_other_measure(found.value)
  if is_measure { found } else { none }
}

fn any_name(tokens: Tokens, at: Int) -> Found<Text>? {
  if not may_name_a_thing(tokens, at) { return none }
  word = tokens.text(at)
  value: Text = if units.is_abbreviation(word) {
    tokens.written(at, at + 1)
  } else if word == "feet" {
    "foot"
  } else {
    units.singular(word) else word
  }

  Found { value, end: at + 1 }
}
