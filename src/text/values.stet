// Reads any value that an edition has to keep. Two values are equal if they mean the same, however
// they were written.
import ./compounds
import ./dates { When }
import ./grammar
import ./moments
import ./numbers
import ./parts
import ./periods
import ./placing
import ./quantities { Quantity }
import ./symbols
import ./tokens { Found, Tokens }
import ./units

pub type Value =
  | when(When)
  | quantity(Quantity)
  | numbered(label: Text, number: Text)  // chapter 3, which isn't 3 chapters
  | placed(place: Text, time: Value)     // the end of March, or next Monday
  | verbatim(Text)                       // what isn't understood, and so only matches itself

pub fn read(tokens: Tokens, at: Int) -> Found<Value>? {
  placing.read(tokens, at) else read_unplaced(tokens, at)
}

// Leaves out the words that place a time, so it finds nothing at "the end of March" until it gets
// to "March". Use `read` unless you need that, and say why you do.
pub fn read_unplaced(tokens: Tokens, at: Int) -> Found<Value>? {
  if dates.read(tokens, at) is some(when) {
    return Found { value: :when(when.value), end: when.end }
  }

  if parts.read(tokens, at) is some(found) { return found }
  if (labeled(tokens, at) else ranked(tokens, at)) is some(found) { return found }
  if quantities.read(tokens, at) is some(quantity) {
    return Found { value: :quantity(quantity.value), end: quantity.end }
  }

  if periods.read(tokens, at) is some(period) {
    return Found { value: :verbatim(period.value), end: period.end }
  }

  verbatim(tokens, at)
}

// Whether this is a date, a time, or a quantity in a unit that the service knows.
pub fn Value.is_measure(self) -> Bool {
  match self {
    :when(_) => true
    :quantity(quantity) => {
      first = quantity.unit.cut('/').0
      name = first.cut_last(' ').1 else first  // the "week" in "teaching week"
      units.Unit.all.any(unit => unit.base == first or (name != first and unit.name == name))
        or units.is_other_measure(name)
        or first.contains("·")
        or first.starts_with("square ")
        or first.starts_with("cubic ")
    }
    :numbered(_, _) | :placed(_, _) | :verbatim(_) => false
  }
}

// Whether a student could take this for a deadline or a length, even if it wasn't understood, as
// 9/6/27 and "1,5 hours" aren't.
pub fn Value.sets_work(self) -> Bool {
  claim if self is :when(_) { result }

  @is_measure()
    or moments.form_of(self)?.is_definite == true
    or (self is :verbatim(text) and (text.has('/') or text.has(' ') or text.count(".") == 2))
}

// Whether these can be the ends of a range. In "March 10 to 20", the second is a bare number.
pub fn can_span(low: Value, high: Value) -> Bool {
  match (low, high) {
    (:quantity(_), :quantity(_)) | (:numbered(_, _), :numbered(_, _)) => true
    (_, :quantity(Quantity { unit: "", .. })) => true
    else => moments.can_pair(low) and moments.can_pair(high)
  }
}

const labels: List<Text> = [
  "appendix", "assignment", "chapter", "day", "exercise", "figure", "lecture", "level", "page",
  "paragraph", "part", "question", "room", "section", "semester", "slide", "step", "table", "task",
  "term", "unit", "version", "week", "year",
]

pub fn label_at(tokens: Tokens, at: Int) -> Found<Text>? {
  if tokens.text(at) is "p" | "pp" {
    return Found { value: "page", end: tokens.skip(at + 1, ".") }
  }

  word = tokens.text(at).trim_suffix("s")
  if labels.has(word) { Found { value: word, end: at + 1 } } else { none }
}

// Reads chapter three, section 3.10, question 2b or p. 12.
fn labeled(tokens: Tokens, at: Int) -> Found<Value>? {
  (label, start) = if label_at(tokens, at) is some(found) {
    (found.value, found.end)
  } else {
    (try shared_label(tokens, at), at)
  }

  number: Found<Text> = if tokens.kind(start) is some(:figures) {
    has_letter = tokens.is_joined(start + 1) and tokens.kind(start + 1) is some(:word)
    end = if has_letter { start + 2 } else { start + 1 }
    Found { value: tokens.written(start, end).lower_ascii(), end }
  } else {
    Found { value, end } = try numbers.whole(tokens, start)
    Found { value: "{value}", end }
  }

  // No section is numbered in "give each section 500 words".
  has_unit = units.read(tokens, number.end) is not none
    or compounds.read(tokens, number.end)?.is_interrupted == false
  if has_unit or dates.read(tokens, start) is not none { return none }

  Found { value: :numbered(label, number.value), end: number.end }
}

// The label of the second number in "chapters 3 and 4" or "pp. 10-20". It isn't shared across
// a "/" or an "&", though `grammar.is_joiner` has those.
pub fn shared_label(tokens: Tokens, at: Int) -> Text? {
  if tokens.text(at - 1) is not "and" | "or" | "to" | "-" { return none }
  follows_number = tokens.kind(at - 2) is some(:figures)
    or numbers.whole(tokens, at - 2) is not none
    or parts.is_numeral(tokens, at - 2)
  if not follows_number { return none }

  start = if tokens.text(at - 4) == "pp" { at - 4 } else { at - 3 }
  is_plural = tokens.text(start) == "pp" or tokens.text(start).ends_with("s")
  if is_plural { label_at(tokens, start)?.value } else { none }
}

// Reads 3rd, or "third chapter".
fn ranked(tokens: Tokens, at: Int) -> Found<Value>? {
  Found { value: rank, end } = try numbers.ordinal(tokens, at)
  if label_at(tokens, end) is some(label)
      and tokens.kind(label.end) is not some(:figures)
      and parts.read(tokens, end) is none {
    return Found { value: :numbered(label.value, "{rank}"), end: label.end }
  }

  // Plain writing often says "First read the book", or "Read the book first".
  is_adverb = tokens.text(at) == "first"
    and (tokens.kind(at - 1) is not some(:word) or tokens.kind(end) is none | some(:symbol))
    and dates.read(tokens, end) is none
  if is_adverb { none } else { Found { value: :numbered("", "{rank}"), end } }
}

const exact_words: List<Text> = [
  "today", "tonight", "tomorrow", "morning", "afternoon", "evening", "double", "triple",
  "yesterday", "weekend", "termly", "quarterly",
  "utc", "gmt", "bst", "cet", "cest", "est", "edt", "cst", "cdt", "mst", "mdt", "pst", "pdt",
]

// This is the last resort, so that no digit is ever passed over.
fn verbatim(tokens: Tokens, at: Int) -> Found<Value>? {
  text = tokens.text(at)
  is_figures = tokens.kind(at) is some(:figures)
  if is_figures and compounds.read(tokens, at + 1) is some(unit) {
    end = if unit.is_interrupted { at + 1 } else { unit.end }
    return Found { value: :verbatim("{text} {unit.factor} {unit.base}"), end }
  }

  if is_figures and units.read(tokens, at + 1) is some(unit) {
    return Found { value: :verbatim("{text} {unit.value.name}"), end: unit.end }
  }

  if is_figures
      and grammar.may_name_a_thing(tokens, at + 1)
      and symbols.symbol(tokens, at + 1) is some(symbol) {
    return Found { value: :verbatim("{text} {symbol.value}"), end: symbol.end }
  }

  is_exact = is_figures or text.bytes.any(byte => byte.is_digit()) or exact_words.has(text)
  if is_exact { Found { value: :verbatim(text), end: at + 1 } } else { none }
}
