// Tells a bare number, as in "groups of four", from one that says what it counts.
import ./amount { Amount }
import ./dates
import ./facts { Fact, Mention, Reading }
import ./grammar
import ./moments
import ./numbers
import ./parts
import ./quantities { Quantity }
import ./tokens { Tokens }
import ./units { Unit }
import ./values

// The facts that are bare numbers wherever they're written.
pub fn bare_numbers(reading: Reading) -> Set<Fact> {
  tokens = reading.tokens
  var bare = Set<Fact>(), named = Set<Fact>(), name_end: Int? = none
  for mention in reading.mentions {
    :value(value, _) = mention.fact else continue
    if value is not :quantity(_) { name_end = mention.end }
    :quantity(Quantity { unit: "", .. }) = value else continue

    // The 2 in "Section 1 or 2" is a part too.
    if place_of(tokens, mention) is some((at, end))
        and not is_name(tokens, at, end)
        and not (name_end == at - 1 and links_names(tokens.text(at - 1))) {
      bare.add(mention.fact)
    } else {
      named.add(mention.fact)
      name_end = mention.end
    }
  }

  bare.difference(named)
}

fn links_names(word: Str) -> Bool { word == "," or grammar.is_joiner(word) }

// Whether the number from `at` to `end` is a part, a date or a measure that the reader missed, as
// in "Act 2", "in 2015", "3 or 4 May" or "1 in".
fn is_name(tokens: Tokens, at: Int, end: Int) -> Bool {
  (last, next) = (tokens.text(at - 1), tokens.text(end))
  is_year = last is "in" | "during" | "by" | "until" | "before" | "after" | "from" | "since"
    and values.read(tokens, at) is some(found)
    and moments.year(tokens, found) is not none
  is_day = links_names(next) and dates.read(tokens, end + 1) is not none
  has_unit = (next is "in" | "a" | "\"" | "'" and tokens.is_joined(end))
    or (next == "in" and tokens.kind(end + 1) is none | some(:symbol))
    or (next == "a" and tokens.is_capitalized(end))
  parts.other_labels.has(grammar.singular(last) else last) or is_day or is_year or has_unit
}

// For each quantity that has a unit, the fact that it would be without. That goes by its number as
// it's written, so "4 hours" gives 4, and "1 hour 30 minutes" gives nothing. Nor does one that's
// written both as "4 hours" and as "240 minutes".
pub fn without_units(reading: Reading) -> Map<Fact, Fact> {
  claim every said, bare in result { is_with_unit(said, bare) }

  var found = Map<Fact, Fact>(), unclear = Set<Fact>()
  for mention in reading.mentions {
    :value(:quantity(quantity), limit) = mention.fact else continue
    if quantity.unit == "" { continue }
    amount = written_amount(reading.tokens, mention, quantity) else {
      unclear.add(mention.fact)
      continue
    }

    bare: Fact = :value(:quantity(Quantity { ..quantity, amount, unit: "" }), limit)
    if found.get(mention.fact) is some(earlier) and earlier != bare { unclear.add(mention.fact) }
    found[mention.fact] = bare
  }

  found.filter((fact, _) => not unclear.has(fact))
}

// Both are quantities, with the same sign and limit. Their amounts are the same too, unless the
// unit is one that converts.
pub spec fn is_with_unit(said: Fact, bare: Fact) -> Bool {
  said is :value(:quantity(quantity), limit)
    and bare is :value(:quantity(number), bare_limit)
    and number.unit == ""
    and (number.is_negative, bare_limit) == (quantity.is_negative, limit)
    and is_written_as(quantity, number.amount)
}

spec fn is_written_as(quantity: Quantity, number: Amount) -> Bool {
  number == quantity.amount or any unit in Unit.all {
    quantity.unit.starts_with(unit.base) and number.times(unit.factor) == quantity.amount
  }
}

fn written_amount(tokens: Tokens, mention: Mention, quantity: Quantity) -> Amount? {
  claim if result is some(number) { is_written_as(quantity, number) }

  converts = Unit.all.any(unit => unit.factor > 1 and quantity.unit.starts_with(unit.base))
  if not converts { return quantity.amount }

  (at, _) = try place_of(tokens, mention)
  number = (numbers.read(tokens, at) else try numbers.read(tokens, at + 1)).value  // after any sign
  for unit in Unit.all {
    if quantity.unit.starts_with(unit.base) and number.times(unit.factor) == quantity.amount {
      return number
    }
  }

  none
}

// Where a mention's quantity starts and ends, without its limit or the other end of its range.
fn place_of(tokens: Tokens, mention: Mention) -> (Int, Int)? {
  :value(:quantity(quantity), _) = mention.fact else return none
  for at in mention.start..mention.end {
    if quantities.read(tokens, at) is some(found) and found.value == quantity {
      return (at, found.end)
    }
  }

  none
}
