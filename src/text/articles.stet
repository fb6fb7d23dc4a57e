// Reads "a" or "an" as 1, where it stands before an amount such as a page or a mile.
import ./amount { Amount }
import ./compounds
import ./grammar { may_name_a_thing }
import ./marks
import ./numbers
import ./qualifiers
import ./quantities { Quantity }
import ./symbols
import ./tokens { Found, Tokens }
import ./trailing
import ./units { Guess }
import ./values { Value }

pub fn read(tokens: Tokens, at: Int) -> Found<Quantity>? {
  name = try name_after(tokens, at)
  Guess { base: unit, factor, end, .. } = name.unit(tokens)

  // The words between are still to be read in "a daily paragraph" or "a recommended page". Each is
  // tried by itself, so the words that place a time make no difference.
  for between in at + 1..name.start {
    // allow(may-not-terminate): no article stands among them, so it doesn't come back here again.
    if qualifiers.read(tokens, between) is not none
        or values.read_unplaced(tokens, between) is not none {
      return Found { value: Quantity { amount: Amount(factor), unit }, end: at + 1 }
    }
  }

  part = quantities.fraction_after_unit(tokens, end) else Found { value: Amount(0), end }
  amount = try (try Amount(1).plus(part.value)).times(factor)
  Found { value: Quantity { amount, unit }, end: part.end }
}

pub fn is_at(tokens: Tokens, at: Int) -> Bool { name_after(tokens, at) is not none }

// The words that name an amount.
data Name { start: Int, end: Int, is_measure: Bool }

// Its whole unit, which may go on, as in "a gram per litre".
fn Name.unit(self, tokens: Tokens) -> Guess {
  if @is_measure and compounds.read(tokens, @start) is some(it) {
    end = if it.is_interrupted { @end } else { it.end }
    return Guess { base: it.base, factor: it.factor, start: @start, end }
  }

  Guess { ..units.guess(tokens, @start, is_one: true), end: @end }
}

// The amount that the article here counts.
fn name_after(tokens: Tokens, at: Int) -> Name? {
  if tokens.text(at) is not "a" | "an" { return none }
  start = units.after_description(tokens, at + 1)
  name = if tokens.text(start) is "page" | "paragraph" | "sentence" | "slide" {
    Name { start, end: start + 1, is_measure: false }
  } else {
    Name { start, end: try long_measure_end(tokens, start), is_measure: true }
  }

  if describes_next(tokens, name.end) { none } else { name }
}

// A measure may have two words, as a square mile and a kilowatt hour do.
fn long_measure_end(tokens: Tokens, at: Int) -> Int? {
  if symbols.symbol(tokens, at) is not none and symbols.read(tokens, at) is some(product) {
    return product.end
  }

  has_first_word = units.is_named_measure(tokens.text(at))
    or tokens.text(at) is "square" | "cubic" | "nautical" | "fluid" | "metric"
    or (tokens.text(at), tokens.text(at + 1)) is ("light", "year")
  if has_first_word and measure_end(tokens, grammar.after_hyphen(tokens, at + 1)) is some(end) {
    return end
  }

  measure_end(tokens, at)
}

fn measure_end(tokens: Tokens, at: Int) -> Int? {
  // There's none in "an L", "a £ sign", "a min. of 5", "make a point" or "a degree of care".
  word = tokens.text(at)
  is_letter_or_sign = word.size == 1 or tokens.kind(at) is not some(:word)
  is_ordinary = word is "min" | "point" or (word == "degree" and tokens.text(at + 1) == "of")
  if is_letter_or_sign or is_ordinary { return none }

  if units.read(tokens, at) is some(unit) {
    return if unit.value.is_counted() { none } else { unit.end }
  }

  if units.is_named_measure(word) or symbols.symbol(tokens, at) is not none { at + 1 } else { none }
}

// Whether the name that ends here is only part of another, as in "a page number".
fn describes_next(tokens: Tokens, end: Int) -> Bool {
  // Any description goes on in "a second, longer draft" and "a second 500-word essay".
  if tokens.text(end - 1) == "second" {
    next = tokens.skip(end, ",")
    if may_name_a_thing(tokens, next) or numbers.read(tokens, next) is not none { return true }
  }

  // "A page-long essay" has a length, and "a sentence-level analysis" doesn't.
  if grammar.after_hyphen(tokens, end) > end and may_name_a_thing(tokens, end + 1) {
    return not dimensions.has(tokens.text(end + 1))
  }

  // The number counts nothing in "a page 3 story", as it does in "a page 3 times".
  if not tokens.is_joined(end) and numbers.whole(tokens, end) is some(number) {
    return may_name_a_thing(tokens, number.end)
      and units.read(tokens, number.end) is none
      and grammar.singular(tokens.text(number.end)) is none
  }

  not units.ends_amount(tokens, marks.skip(tokens, end))
}

const dimensions: List<Text> = ["long", "wide", "high", "deep", "tall", "thick", "apart"]

// Whether the article here means "per", as it does straight after the quantity in "300 words a
// page". It doesn't in "2 essays a page long".
pub fn is_rate(tokens: Tokens, at: Int, last: Found<Value>) -> Bool {
  name = name_after(tokens, at) else return false
  next = tokens.text(name.unit(tokens).end)

  // A rate over time is a value of its own.
  is_time = units.read(tokens, name.start)?.value.is_time() == true
  if is_time or next == "each" or dimensions.has(next) { return false }

  :quantity(quantity) = last.value else return false
  var end = counted_end(tokens, quantity, last.end)
  if tokens.text(end) == "of" and may_name_a_thing(tokens, end + 1) { end += 2 }
  quantity.unit != "" and at == (trailing.read(tokens, end)?.end else end)
}

// Where a quantity's words end. Those that aren't a unit, as in "3 photos", aren't read with it.
fn counted_end(tokens: Tokens, quantity: Quantity, end: Int) -> Int {
  is_one = quantity.amount == Amount(1)
  name = units.guess(tokens, end, is_one)
  word = tokens.text(name.end - 1)

  // No rate follows "give the 3 questions".
  if tokens.text(end - 2) is "the" | "these" | "those" | "your" { return end }

  // Nothing is counted in "in 2027 write" or "for essay 1 write".
  is_counted = if is_one {
    tokens.text(end - 3) is not "for" | "in"
  } else {
    name.base != word or units.is_abbreviation(word) or units.read(tokens, name.start) is not none
  }

  if is_counted and name.base == quantity.unit { name.end } else { end }
}
