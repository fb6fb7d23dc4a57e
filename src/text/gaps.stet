// Finds each length of time that's set before or after something, as in "2 days before the exam".
// That's all that a "gap" means in this program.
import ./facts { Mention, Reading }
import ./grammar { GapWord, Side }
import ./preparing
import ./tokens { Found, Tokens }
import ./trailing
import ./units { Unit }
import ./values { Value }

// It isn't `is_certain` if its side is a word with other uses, such as "early" or "following".
pub data Gap { length: Value, is_before: Bool, is_certain: Bool, words: Text }

const longest_name = 3  // as in "2 full teaching weeks"

pub fn gaps_in(text: Str) -> List<Gap> {
  // Most texts have no such word, and needn't be read.
  prepared = preparing.prepare_if_any(text, word => side_of(word) is not none) else return []
  Reading { tokens, mentions, .. } = Reading.of(prepared)
  mentions.filter_map(mention => gap_from(tokens, mention))
}

fn gap_from(tokens: Tokens, mention: Mention) -> Gap? {
  :value(length, _) = mention.fact else return none
  if not is_length_of_time(length) { return none }

  // The unit and the limit may still be to come, as in "2 or more days before".
  var at = mention.end
  for _ in 0..=longest_name {
    at = tokens.skip(tokens.skip(trailing.skip(tokens, at), ")"), "in")
    if side_at(tokens, at) is some(Found { value: (is_before, is_certain), end }) {
      return Gap { length, is_before, is_certain, words: tokens.written(mention.start, end) }
    }

    if not grammar.may_name_a_thing(tokens, at) { break }
    at += 1
  }

  none
}

fn is_length_of_time(value: Value) -> Bool {
  name: Str = match value {
    :quantity(quantity) => quantity.unit
    :verbatim(text) => text
    else => return false
  }

  Unit.from_name(name.cut_last(' ').1 else name)?.is_time() == true
}

// Whether the words here mean "before", and whether they can only mean that or "after".
fn side_at(tokens: Tokens, at: Int) -> Found<(Bool, Bool)>? {
  word = tokens.text(at)
  is_before = (try side_of(word)) is :before
  end = tokens.skip(at + 1, if word == "prior" { "to" } else { "than" })
  Found { value: (is_before, word is "before" | "after" or end > at + 1), end }
}

fn side_of(word: Str) -> Side? { (try GapWord.from_name(word)).side }
