// Reads a part that's named by a letter, a Roman numeral or a bracketed letter, as in
// Section A, Part II or question 2(a).
import ./amount { Amount }
import ./dates
import ./grammar
import ./numbers
import ./quantities { Quantity }
import ./tokens { Found, Tokens }
import ./units
import ./values { Value }

// `text` is the same for 2(a), 2a and II(a). `number` is the value of a numeral that stands alone.
data Name { text: Text, number: Int? = none }

// Figures after these often count something, as in "book 2 sessions", so they aren't among the
// labels in values.stet. But a letter after one names a part.
pub const other_labels: List<Text> = [
  "act", "annex", "appendix", "book", "case", "grade", "group", "item", "module", "option", "paper",
  "phase", "plan", "problem", "scene", "stage", "topic", "volume",
]

pub fn read(tokens: Tokens, at: Int) -> Found<Value>? {
  labeled(tokens, at) else unlabeled(tokens, at)
}

fn labeled(tokens: Tokens, at: Int) -> Found<Value>? {
  if tokens.kind(at) is not some(:word) { return none }
  name = try name_at(tokens, at + 1)
  word = tokens.text(at)
  label = if word == "appendices" { "appendix" } else { grammar.singular(word) else word }

  // No part is named in P(A), "question(s)" or "lecture 5p.m."
  is_plural_sign = tokens.is_joined(at + 1) and tokens.text(at + 2) == "s"
  if word is "p" | "pp" or is_plural_sign or dates.read(tokens, at + 1) is not none { return none }

  is_known = values.label_at(tokens, at) is not none
  if not is_known and not other_labels.has(label) { return none }

  // As in "the question I set", but not "read part I carefully".
  is_noun = label != word
    or (not tokens.is_capitalized(at) and (not is_known or pointers.has(tokens.text(at - 1))))
  if is_noun and tokens.text(at + 1) == "i" and starts_phrase(tokens, at + 1) { return none }

  if is_known { return part(label, name) }
  if name.value.number is some(number) { return as_figures(tokens, number, name.end) }
  if may_be_measure(tokens, at + 1) { return none }
  part(label, name)
}

// The words that pick out one of several things. That takes in "which" and "next", and leaves out
// "these" and "your", so these aren't `grammar.determiners`.
const pointers: List<Text> = [
  "a", "the", "this", "that", "each", "every", "any", "which", "whichever", "next", "last",
]

// Reads 2(a), Q2(a), or the (a) in "answer (a)".
fn unlabeled(tokens: Tokens, at: Int) -> Found<Value>? {
  // Anywhere else, a lone (a) is more likely to start an item of a list.
  is_set = tokens.text(at) == "(" and tokens.text(at - 1) is "answer" | "attempt"
  if not (is_set or has_digit(tokens.text(at))) or may_be_measure(tokens, at) { return none }
  part("", try name_at(tokens, at))
}

// Reads a name that goes on from the `last` value, as B does in "Section A or B", and (b) does in
// "2(a) and (b)".
pub fn read_next(tokens: Tokens, at: Int, last: Found<Value>) -> Found<Value>? {
  joiner = tokens.skip(last.end, ",")
  next = if grammar.is_joiner(tokens.text(joiner)) { joiner + 1 } else { joiner }

  if at != next or at == last.end { return none }

  name = try name_at(tokens, at)
  (follows_bracket, follows_letter) =
    (tokens.text(last.end - 1) == ")", letters_at(tokens, last.end - 1) is not none)
  (label, last_name): (Str, Str) = match last.value {
    :numbered(label, text) => (label, text)
    :verbatim(text) if follows_bracket or follows_letter => ("", text)
    :quantity(_) if is_numeral(tokens, last.end - 1) => ("", "")
    else => return none
  }

  if tokens.text(at) == "(" {
    if not follows_bracket { return none }
    number_end = last_name.bytes.find_last_where(byte => byte.is_digit()) else -1
    text = last_name[..number_end + 1] + name.value.text
    return part(label, Found { value: Name { text }, end: name.end })
  }

  if has_digit(tokens.text(at)) {
    return if may_be_measure(tokens, at) { none } else { part(label, name) }
  }

  // There's no second part in "Figure 1 - B cells", or in "For Section B, I want".
  if not (follows_letter or follows_bracket) or starts_phrase(tokens, at) { return none }
  number = name.value.number else return part(label, name)
  if values.shared_label(tokens, at) is some(shared) {
    part(shared, name)
  } else {
    as_figures(tokens, number, name.end)
  }
}

fn part(label: Str, name: Found<Name>) -> Found<Value> {
  text = name.value.text
  Found { value: if label == "" { :verbatim(text) } else { :numbered(label, text) }, end: name.end }
}

// A numeral with no label of its own is a plain number, as the 2 is in "Part 1 or 2".
fn as_figures(tokens: Tokens, number: Int, end: Int) -> Found<Value>? {
  units.Guess { base: unit, factor, .. } = units.guess(tokens, end)
  Found { value: :quantity(Quantity { amount: try Amount(number).times(factor), unit }), end }
}

// Whether the A or the I here is an ordinary word, as in "A map" or "I will".
pub fn starts_phrase(tokens: Tokens, at: Int) -> Bool {
  tokens.text(at) is "a" | "i"
    and (grammar.may_name_a_thing(tokens, at + 1)
      or tokens.text(at + 1) is "will" | "would" | "can" | "could" | "have" | "had" | "do" | "was")
}

// Whether it plainly is, as in "A table helps", and unlike "A covers it" or "I carefully".
pub fn starts_sentence(tokens: Tokens, at: Int) -> Bool {
  next = tokens.text(at + 1)
  starts_phrase(tokens, at)
    and tokens.kind(at + 2) is some(:word)
    and next is not "first" | "next" | "overall"
    and not next.ends_with("ly")
    and not grammar.is_plural(tokens, at + 1)
}

// Whether this label is an ordinary noun, as in "the chapter", "all questions" or "10 slides".
pub fn is_common_noun(tokens: Tokens, at: Int) -> Bool {
  last = tokens.text(at - 1)
  not tokens.is_capitalized(at)
    and (pointers.has(last)
      or last is "all" | "both" | "your"
      or numbers.read(tokens, at - 1) is not none)
}

// Without a label, 2b is a part, but 5g and 5A may be quantities.
fn may_be_measure(tokens: Tokens, at: Int) -> Bool {
  tokens.kind(at) is some(:figures)
    and has_joined_letter(tokens, at)
    and tokens.written(at + 1, at + 2) is not "a" | "b" | "c" | "d" | "e" | "f"
}

// Reads any name but a plain number.
fn name_at(tokens: Tokens, at: Int) -> Found<Name>? {
  text = tokens.text(at)
  var name: Found<Name> = if bracketed(tokens, at) is some(letters) {
    Found { value: letters_at(tokens, at + 1) else Name { text: letters }, end: at + 3 }
  } else if tokens.kind(at) is some(:figures) and has_joined_letter(tokens, at) {
    Found { value: Name { text: text + tokens.text(at + 1) }, end: at + 2 }
  } else if has_digit(text) and bracketed(tokens, at + 1) is not none {
    Found { value: Name { text }, end: at + 1 }
  } else {
    Found { value: try letters_at(tokens, at), end: at + 1 }
  }

  while bracketed(tokens, name.end) is some(letters) {
    name.value.text.add(letters)
    name.value.number = none
    name.end += 3
  }

  name
}

fn has_digit(text: Str) -> Bool { text.bytes.any(byte => byte.is_digit()) }

fn has_joined_letter(tokens: Tokens, at: Int) -> Bool {
  tokens.is_joined(at + 1) and is_letter(tokens.text(at + 1))
}

fn is_letter(text: Str) -> Bool { text.size == 1 and text[0].is_letter() }

// The letters of (a) or (ii).
fn bracketed(tokens: Tokens, at: Int) -> Text? {
  if tokens.text(at) != "(" or tokens.text(at + 2) != ")" { return none }
  letters = tokens.text(at + 1)
  if is_letter(letters) or letters.bytes.all(it => it is 'i' | 'v' | 'x') { letters } else { none }
}

const numeral_letters = ascii_set("IVX")

// Reads B, IV or IIa, or b or iv.
fn letters_at(tokens: Tokens, at: Int) -> Name? {
  if tokens.kind(at) is not some(:word) { return none }
  written = tokens.written(at, at + 1).trim_suffix("'s").trim_suffix("’s")

  // In lower case, "a", "i" and "via" are words, and the e in "e.g." starts one.
  is_lower = not tokens.is_capitalized(at)
  starts_word = tokens.is_joined(at + 2)
    and tokens.text(at + 1) is "." | "-"
    and tokens.kind(at + 2) is some(:word)
  if is_lower and (written is "a" | "i" | "via" or starts_word) { return none }

  word: Text = if is_lower { written.upper_ascii() } else { written }
  size = word.skip(0, numeral_letters)
  if size == 0 {
    return if is_letter(word) { Name { text: word.lower_ascii() } } else { none }
  }

  letter = word[size..].lower_ascii()
  if letter is not "" | "a" | "b" | "c" { return none }

  // IIX isn't a number, so it only matches itself.
  number = numbers.roman(word[..size]) else return Name { text: word.lower_ascii() }
  Name { text: "{number}{letter}", number: if letter == "" { number } else { none } }
}

pub fn is_numeral(tokens: Tokens, at: Int) -> Bool { letters_at(tokens, at)?.number is not none }
