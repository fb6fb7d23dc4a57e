// Reads a unit that's written as several symbols, such as N m or kg·m². It's returned with a "·"
// between them, however they were joined.
import unicode
import ./grammar { may_name_a_thing }
import ./tokens { Found, Tokens, word_set }
import ./units

pub fn read(tokens: Tokens, at: Int) -> Found<Text>? {
  first = try (symbol(tokens, at) else abbreviation(tokens, at))

  // The hyphen in "2 cm-3 cm" isn't a minus sign.
  is_range = tokens.text(first.end) == "-" and tokens.written(first.end, first.end + 1) != "⁻"
  power = if is_range {
    Found<Text> { value: "", end: first.end }
  } else {
    power_at(tokens, first.end)
  }

  rest = following(tokens, power.end)
  if rest.value == "" { return none }
  Found { value: first.value + power.value + rest.value, end: rest.end }
}

const most_following = 6

// Reads the symbols that follow one, and returns "" if there are none.
pub fn following(tokens: Tokens, at: Int) -> Found<Text> {
  var found = Found<Text> { value: "", end: at }
  for _ in 0..most_following {
    next = next_symbol(tokens, found.end) else break
    power = power_at(tokens, next.end)
    found.value.add("·{next.value}{power.value}")
    found.end = power.end
  }

  found
}

fn next_symbol(tokens: Tokens, from: Int) -> Found<Text>? {
  is_tight = tokens.is_joined(from) and tokens.is_joined(from + 1)

  // N-m and N.m are units too, but C-H and M.A. aren't.
  has_sign = tokens.text(from) is "·" | "⋅" | "∙"
    or (is_tight and tokens.text(from) is "-" | "." and not tokens.is_capitalized(from + 1))
  at = if has_sign { from + 1 } else { from }
  found = try symbol(tokens, at)
  if has_sign and is_tight { return found }

  // These are words in "5 kg min", "5 m A ruler helps" and "a 5 cm T-piece".
  is_word = if grammar.after_hyphen(tokens, found.end) > found.end {
    may_name_a_thing(tokens, found.end + 1) and symbol(tokens, found.end + 1) is none
  } else if tokens.text(at) == "min" {
    not has_sign and power_at(tokens, found.end).value == ""
  } else {
    tokens.text(at) == "a" and may_name_a_thing(tokens, found.end)
  }

  if is_word { none } else { found }
}

// Reads ², ⁻¹, -1 or ^2, and returns "" if there's nothing like that.
fn power_at(tokens: Tokens, at: Int) -> Found<Text> {
  sign_at = tokens.skip(at, "^")
  digit_at = tokens.skip(sign_at, "-")
  digit = tokens.text(digit_at)
  if not tokens.is_joined(at)
      or not tokens.is_joined(digit_at)
      or digit is not "1" | "2" | "3" | "4" {
    return Found { value: "", end: at }
  }

  Found { value: "^{if digit_at > sign_at { "-" } else { "" }}{digit}", end: digit_at + 1 }
}

// Straight after a number, any abbreviation is taken for a symbol.
fn abbreviation(tokens: Tokens, at: Int) -> Found<Text>? {
  if not may_name_a_thing(tokens, at) or not units.is_abbreviation(tokens.text(at)) { return none }
  Found { value: tokens.written(at, at + 1), end: at + 1 }
}

// Reads one symbol. A unit from the table is returned by its name, so that h is hr.
pub fn symbol(tokens: Tokens, at: Int) -> Found<Text>? {
  word = tokens.text(at)
  if in_table.has(word) and units.read(tokens, at) is some(Found { value: unit, end }) {
    return if unit is :degree { none } else { Found { value: unit.name, end } }
  }

  if tokens.kind(at) is not some(:word) { return none }
  written = unicode.nfkc(tokens.written(at, at + 1))
  if not others.has(written) { return none }
  Found { value: if written == "s" { "second" } else { written }, end: at + 1 }
}

const in_table: Set<Text> = word_set("sec min h hr hrs mm cm km mg g kg ml l ° °c °f °k")

const prefixable: Str =
  "m g s l L A K C F H J M N S T V W Ω Pa Hz Wb Wh Ah eV Bq Gy Sv cal cd lm lx mol rad sr"

// The larger prefixes would also make initials, such as MA, TA and TV.
const unprefixable: Str = """
  pF hPa Mg Mm MJ MN MV MW MΩ MPa MHz MWh MeV GJ GW GPa GHz GWh GeV TW TWh atm psi ft yd lb lbs lbf
  kgf oz yr kB GB
  """

fn with_prefixes(name: Str) -> List<Text> {
  ["", "n", "μ", "m", "c", "d", "k"].map(prefix => "{prefix}{name}")
}

const others: Set<Text> =
  word_set(unprefixable).union(Set.of(prefixable.words().list().flat_map(it => with_prefixes(it))))
