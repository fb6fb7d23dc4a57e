// Reads what a number counts or measures.
import unicode
import ./grammar { after_hyphen, irregular_plurals, may_name_a_thing, singular }
import ./marks
import ./symbols
import ./tokens { Found, Tokens, phrase_map, word_set }

// One of a unit is `factor` of its `base`. A month has no fixed number of days, and nor has a
// working day, so each is a base of its own.
pub table Unit     | base: Str          | factor: Int | spellings: Str {
  second           | "second"           | 1           | "second, seconds, sec, secs"
  minute           | "second"           | 60          | "minute, minutes, min, mins"
  hour             | "second"           | 3600        | "hour, hours, hr, hrs, h"
  day              | "second"           | 86_400      | "day, days, calendar day, calendar days"
  week             | "second"           | 604_800     | "week, weeks"
  fortnight        | "second"           | 1_209_600   | "fortnight, fortnights"
  working_day      | "working day"      | 1           | "working day, working days, business day, business days"
  month            | "month"            | 1           | "month, months"
  year             | "month"            | 12          | "year, years"
  millimetre       | "millimetre"       | 1           | "mm, millimetre, millimetres, millimeter, millimeters"
  centimetre       | "millimetre"       | 10          | "cm, centimetre, centimetres, centimeter, centimeters"
  metre            | "millimetre"       | 1000        | "metre, metres, meter, meters"
  kilometre        | "millimetre"       | 1_000_000   | "km, kilometre, kilometres, kilometer, kilometers"
  milligram        | "milligram"        | 1           | "mg, milligram, milligrams"
  gram             | "milligram"        | 1000        | "g, gram, grams"
  kilogram         | "milligram"        | 1_000_000   | "kg, kilogram, kilograms"
  millilitre       | "millilitre"       | 1           | "ml, millilitre, millilitres, milliliter, milliliters"
  litre            | "millilitre"       | 1000        | "l, litre, litres, liter, liters"
  celsius          | "celsius"          | 1           | "° c, °c, degrees c, degrees celsius, degrees centigrade"
  fahrenheit       | "fahrenheit"       | 1           | "° f, °f, degrees f, degrees fahrenheit"
  kelvin           | "kelvin"           | 1           | "kelvin, kelvins, ° k, degrees k, degrees kelvin"
  degree           | "degree"           | 1           | "°, degree, degrees"
  megabyte         | "megabyte"         | 1           | "mb, megabyte, megabytes"
  percent          | "percent"          | 1           | "%, percent, per cent"
  percentage_point | "percentage point" | 1           | "percentage point, percentage points"
  pound            | "pound"            | 1           | "£, pound, pounds, gbp"
  dollar           | "dollar"           | 1           | "$, dollar, dollars"
  euro             | "euro"             | 1           | "€, euro, euros, eur"
  point            | "point"            | 1           | "pt, point, points"
  word             | "word"             | 1           | "word, words"
  page             | "page"             | 1           | "page, pages"
  mark             | "mark"             | 1           | "mark, marks"
  source           | "source"           | 1           | "source, sources"
  person           | "person"           | 1           | "person, people"
}

pub fn Unit.is_time(self) -> Bool { @base is "second" | "working day" | "month" }

// Whether this is a thing that's counted, and not a unit of measure.
pub fn Unit.is_counted(self) -> Bool { self is :word | :page | :mark | :source | :person }

const by_spelling: Map<Text, Unit> = phrase_map(Unit.all, unit => unit.spellings)

// Reads a unit from the table that comes straight after a number, as in 500 words or 500-word.
pub fn read(tokens: Tokens, at: Int) -> Found<Unit>? {
  start = after_hyphen(tokens, at)
  found = try tokens.phrase(start, by_spelling)
  if lookalikes.has(tokens.written(start, found.end)) { none } else { found }
}

// These are other units than the table's mm, mg, ml, MB, g and h.
const lookalikes: List<Text> = ["mM", "Mm", "Mg", "Ml", "ML", "Mb", "G", "H"]

// These have no row in the table, since nothing converts them.
const other_measures: List<Text> = [
  "inch", "foot", "yard", "mile", "acre", "hectare", "pint", "gallon", "ounce", "lb", "ton",
  "tonne", "mol", "mole", "mmol", "newton", "joule", "kcal", "watt", "kwh", "volt", "amp",
]

// Whether this names a unit of measure that isn't in the table.
pub fn is_other_measure(name: Str) -> Bool {
  other_measures.has(name)
    or ["gram", "litre", "liter", "metre", "meter"].any(it => name.ends_with(it))
    or lookalikes.has(name)
    or is_milli_or_mega(name.lower_ascii())
    or is_sign(name)
}

const prefixes: List<Text> = ["nano", "micro", "milli", "centi", "deci", "kilo", "mega", "giga"]

// Whether this can only be such a measure, unlike a diagram or a parameter.
pub fn is_named_measure(word: Str) -> Bool {
  name = prefixes.filter_map(prefix => word.strip_prefix(prefix)).first() else word
  other_measures.has(name)
    or name is "gram" | "litre" | "liter" | "metre" | "meter" | "byte" | "second" | "ampere" | "ohm"
      | "pascal" | "hertz" | "calorie" | "radian"
}

fn is_milli_or_mega(word: Str) -> Bool {
  word.strip_prefix("m") is some("pa" | "hz" | "wh" | "ev" | "bq" | "sv" | "gy" | "bps")
}

// Whether this is a sign such as ¥ or ‰. NFKC splits a double prime in two.
fn is_sign(word: Str) -> Bool {
  word is "‰" | "\u{2032}" | "\u{2032}\u{2032}" or is_currency_sign(word)
}

pub fn is_currency_sign(word: Str) -> Bool {
  word.chars.any(c => unicode.category(c) is :currency_symbol)
}

const longest_noun_phrase = 6

// The word or words from `start` to `end` name a unit, which is `factor` of its `base`.
pub data Guess { base: Text, factor: Int = 1, start: Int, end: Int }

// The unit for the words after a number, as in "5 peer-reviewed journal articles". If none of them
// is a unit or a plural, the first has to do, so that 5 kelvin isn't 5 rankine. The base is "" if
// the number stands alone.
pub fn guess(tokens: Tokens, at: Int, is_one: Bool = false) -> Guess {
  if is_sign(tokens.text(at)) and read(tokens, at) is none {
    return Guess { base: tokens.text(at), start: at, end: at + 1 }
  }

  start = phrase_start(tokens, at)
  is_adjective = after_hyphen(tokens, at) > at  // as in "a 5-paragraph essay"
  var next = start, last = start, names = List<Str>()
  for count in 0..longest_noun_phrase {
    is_name = may_name_a_thing(tokens, next)
    if is_one and not names.is_empty() and ends_name(tokens, last, next) { break }
    if (is_name or count == 0) and read(tokens, next) is some(Found { value: unit, end }) {
      // 5 journal pages are 5 pages, but 5 teaching weeks aren't 35 days.
      if names.is_empty() or unit.is_counted() {
        return Guess { base: unit.base, factor: unit.factor, start: next, end }
      }

      return Guess { base: "{names.join(" ")} {unit.name}", start: next, end }
    }

    if not is_name { break }

    // An abbreviation keeps its case, since mV isn't MV.
    word = tokens.text(next)
    is_described_symbol =
      count > 0 and names.is_empty() and symbols.symbol(tokens, next) is not none
    if (count == 0 and is_abbreviation(word)) or is_described_symbol {
      base = if is_abbreviation(word) { tokens.written(next, next + 1) } else { word }
      return Guess { base, start: next, end: next + 1 }
    }

    if (irregular_plurals.get(word) else singular(word)) is some(noun) {
      base = if is_other_measure(noun) { "{names.join(" ")} {noun}".trim() } else { noun }
      return Guess { base, start: next, end: next + 1 }
    }

    if not is_describing(word) { names.push(word) }
    last = next
    next = next_word(tokens, next)
    if is_adjective and tokens.text(last + 1) != "-" { break }
  }

  if next == start { return Guess { base: "", start, end: start } }

  // One of a thing has no plural to mark it, so any of these words may be what's counted.
  base: Text = if not (is_one or is_adjective) {
    tokens.text(start)
  } else if names.is_empty() {
    tokens.text(last)
  } else {
    names.join(" ")
  }

  Guess { base, start: last, end: last + 1 }
}

// Whether the name of one thing ends with the word at `last`.
fn ends_name(tokens: Tokens, last: Int, next: Int) -> Bool {
  word = tokens.text(last)
  is_amount = word is "paragraph" | "sentence" | "slide" or is_named_measure(word)
  starts_clause(tokens, next) or (is_amount and ends_amount(tokens, next))
}

// Whether this can follow an amount such as "a page", and isn't a noun that it would describe.
pub fn ends_amount(tokens: Tokens, at: Int) -> Bool {
  word = tokens.text(at)
  if word is "heading" | "opening" | "ending" | "numbering" | "spacing" | "setting" { return false }
  not may_name_a_thing(tokens, at)
    or word.ends_with("ing")
    or is_describing(word)
    or starts_clause(tokens, at)
    or after_an_amount.has(word)
}

const after_an_amount: Set<Text> = word_set("""
  wide high deep tall thick square longer shorter apart away ahead back north south east west across
  against along around behind beside down like near off out through towards up next last early
  earlier late later beforehand afterwards since till once twice also alone altogether either enough
  instead just overall too tops total worth yourself how what whether whose why although however nor
  though
  """)

// As in "1 slide shows" or "1 essay comparing poems".
fn starts_clause(tokens: Tokens, at: Int) -> Bool {
  word = tokens.text(at)

  // The name goes on in "1 chapter heading" and "1 university working day".
  is_verb = word.ends_with("ing")
    and tokens.kind(at + 1) is some(:word | :figures)
    and read(tokens, at + 1)?.value.is_time() != true
  is_verb
    or singular(word) is not none
    or word is "above" | "below" | "here" | "there" | "online" | "again" | "now" | "first"
}

// Where a name starts, after any words such as "short".
pub fn after_description(tokens: Tokens, at: Int) -> Int {
  var next = phrase_start(tokens, at)
  for _ in 1..longest_noun_phrase {
    if not is_describing(tokens.text(next)) or not may_name_a_thing(tokens, next) { break }
    next = next_word(tokens, next)
  }

  next
}

// Where the words start that say what's counted, as in "2 more days" or "3 of the questions".
fn phrase_start(tokens: Tokens, at: Int) -> Int {
  next = marks.skip(tokens, after_hyphen(tokens, at))
  match tokens.text(next) {
    "more" | "plus" | "-" | "—" if may_name_a_thing(tokens, next + 1) => next + 1
    "of" if tokens.text(next + 1) is "the" | "these" | "those" | "your" =>
      tokens.skip(next + 2, "following")
    "(" if is_describing(tokens.text(next + 1)) and tokens.text(next + 2) == ")" => next + 3
    else => next
  }
}

// A comma or an "and" only goes on with the phrase in the likes of "clear, concise pages".
fn next_word(tokens: Tokens, at: Int) -> Int {
  next = marks.skip(tokens, after_hyphen(tokens, at + 1))
  if is_describing(tokens.text(at)) { tokens.skip(tokens.skip(next, ","), "and") } else { next }
}

const describing = """
  short long brief small large big full whole complete entire single new own other extra further
  additional separate different distinct consecutive clear concise good main key final rough recent
  relevant original academic critical formal written calendar very
  """

const describing_words: Set<Text> = word_set(describing)

// Whether this word only says what a thing is like, and so can't be what's counted.
fn is_describing(word: Str) -> Bool {
  if word is "reply" | "supply" | "family" | "assembly" | "anomaly" { return false }
  describing_words.has(word)
    or (word.size > 4
      and ["ed", "ly", "ful", "ous"].any(it => word.ends_with(it))
      and not word.ends_with("eed"))
}

pub fn is_abbreviation(word: Str) -> Bool {
  (word.char_count() <= 2 and not word.bytes.any(it => it.is_digit())) or is_milli_or_mega(word)
}
