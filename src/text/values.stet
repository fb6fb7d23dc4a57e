// Reads any value that an edition has to keep. Two values are equal if they mean the same, however
// they were written.
import ./dates { When }
import ./numbers
import ./quantities { Quantity }
import ./tokens { Found, Tokens }
import ./units

pub type Value =
  | when(When)
  | quantity(Quantity)
  | numbered(label: Text, number: Text)  // chapter 3, which isn't 3 chapters
  | verbatim(Text)                       // what isn't understood, and so only matches itself

pub fn read(tokens: Tokens, at: Int) -> Found<Value>? {
  if dates.read(tokens, at) is some(when) {
    return Found { value: :when(when.value), end: when.end }
  }

  if (labeled(tokens, at) else ranked(tokens, at)) is some(found) { return found }
  if quantities.read(tokens, at) is some(quantity) {
    return Found { value: :quantity(quantity.value), end: quantity.end }
  }

  verbatim(tokens, at)
}

// Whether this is a date, a time, or a quantity in a unit that the service knows.
pub fn Value.is_measure(self) -> Bool {
  match self {
    :when(_) => true
    :quantity(quantity) => units.Unit.all.any(unit => unit.base == quantity.unit)
    :numbered(_, _) | :verbatim(_) => false
  }
}

// Whether these can be the ends of a range. In "pages 10 to 20", the second is a bare number.
pub table can_span(low: Value, high: Value) -> Bool {
  :when(_)        | :when(_)                             => true
  :quantity(_)    | :quantity(_)                         => true
  :numbered(_, _) | :numbered(_, _)                      => true
  _               | :quantity(Quantity { unit: "", .. }) => true
  _               | _                                    => false
}

const labels: List<Text> = [
  "appendix", "assignment", "chapter", "day", "exercise", "figure", "lecture", "level", "page",
  "paragraph", "part", "question", "room", "section", "semester", "slide", "step", "table", "task",
  "term", "unit", "week", "year",
]

fn label_at(tokens: Tokens, at: Int) -> Text? {
  word = tokens.text(at).trim_suffix("s")
  if labels.has(word) { word } else { none }
}

// Reads chapter three, section 3.10 or question 2b.
fn labeled(tokens: Tokens, at: Int) -> Found<Value>? {
  label = try label_at(tokens, at)
  number: Found<Text> = if tokens.kind(at + 1) is some(:figures) {
    end = if tokens.is_joined(at + 2) and tokens.kind(at + 2) is some(:word) {
      at + 3
    } else {
      at + 2
    }

    Found { value: tokens.written(at + 1, end).lower_ascii(), end }
  } else {
    Found { value, end } = try numbers.whole(tokens, at + 1)
    Found { value: "{value}", end }
  }

  // No section is numbered in "give each section 500 words".
  if units.read(tokens, number.end) is not none or dates.read(tokens, at + 1) is not none {
    return none
  }

  Found { value: :numbered(label, number.value), end: number.end }
}

// Reads 3rd, or "third chapter".
fn ranked(tokens: Tokens, at: Int) -> Found<Value>? {
  Found { value: rank, end } = try numbers.ordinal(tokens, at)
  if label_at(tokens, end) is some(label) and tokens.kind(end + 1) is not some(:figures) {
    return Found { value: :numbered(label, "{rank}"), end: end + 1 }
  }

  // Plain writing often says "First, read the book."
  if tokens.text(at) == "first" { none } else { Found { value: :numbered("", "{rank}"), end } }
}

const exact_words: List<Text> = [
  "today", "tonight", "tomorrow", "twice", "double", "triple",
  "utc", "gmt", "bst", "cet", "cest", "est", "edt", "cst", "cdt", "mst", "mdt", "pst", "pdt",
]

// This is the last resort, so that no digit is ever passed over.
fn verbatim(tokens: Tokens, at: Int) -> Found<Value>? {
  text = tokens.text(at)
  is_figures = tokens.kind(at) is some(:figures)
  if is_figures and units.read(tokens, at + 1) is some(unit) {
    return Found { value: :verbatim("{text} {unit.value.name}"), end: unit.end }
  }

  is_exact = is_figures or text.bytes.any(byte => byte.is_digit()) or exact_words.has(text)
  if is_exact { Found { value: :verbatim(text), end: at + 1 } } else { none }
}
