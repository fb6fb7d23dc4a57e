// Finds the words beside a value that may limit it, but that the reader passed over. They have
// other uses, as "starting" has in "the week starting 3 May", so it's for people to judge them.
import unicode
import ./facts { Reading }
import ./grammar
import ./tokens { Tokens, word_set }
import ./values

// Each is in lower case.
pub fn hints_in(reading: Reading) -> Set<Text> {
  Reading { tokens, mentions, passed_over } = reading
  ends = Set.of(mentions.filter(it => it.fact is :value(_, _)).map(it => it.end))
  has_quantity = mentions.any(it => it.fact is :value(:quantity(_), _))
  var found = Set<Text>()
  for at in passed_over {
    if has_quantity and rate_at(tokens, at) is some(rate) { found.add(rate) }
    if not may_lead(tokens, at) and not may_trail(tokens, at, ends) { continue }
    word = tokens.text(at)
    found.add(if word == "than" { "{tokens.text(at - 1)} than" } else { word })
  }

  found
}

const leading_words: Set<Text> = word_set("""
  about above almost appx around average barely beginning below best beyond c cap capped ceiling
  circa close commencing effective ending estimated exactly few fewest floor following inside just
  least limit limited little many maximally minimally most much near nearly north order outside over
  past post pre preceding precisely short shy some something south starting strictly subsequent than
  through til till under up upto upward upwards within worst
  """)

const trailing_words: Set<Text> = word_set("""
  advance afterwards ago ahead apart average beforehand best cap ceiling earlier earliest early
  exactly floor ish late later latest least limit most onward onwards plus precisely sharp
  thereabouts tops upward upwards worst +
  """)

// These only count after "and" or "or", so not in "the 3 questions below".
const alternatives: Set<Text> = word_set("""
  above below better beyond down earlier fewer greater higher later less lower more near over under
  up worse
  """)

// What may stand between a limit and its value, as in "up to a total of" or "the limit is".
const fillers: Set<Text> =
  word_set("a an the this of on as at to is be like total including over under - : (")

const longest_reach = 5

// What a quantity may be for, as in "per question" or "for each question".
fn rate_at(tokens: Tokens, at: Int) -> Text? {
  is_rate = tokens.text(at - 1) == "per"
    or (tokens.text(at - 1) is "each" | "every" and tokens.text(at - 2) is "for" | "in" | "on")
  if is_rate and grammar.may_name_a_thing(tokens, at) { "per {tokens.text(at)}" } else { none }
}

pub fn may_lead(tokens: Tokens, at: Int) -> Bool {
  word = tokens.text(at)
  is_as_of = word == "as" and tokens.text(at + 1) == "of"

  // As in "a short 500-word essay".
  if word is "short" | "north" | "south" and tokens.text(at + 1) != "of" { return false }
  if not leading_words.has(word) and not is_as_of and not is_relation(word) { return false }

  start = if word is "c" | "appx" { tokens.skip(at + 1, ".") } else { at + 1 }
  for next in start..=start + longest_reach {
    if tokens.text(next) == "grade" or values.read(tokens, next) is not none { return true }
    if not fillers.has(tokens.text(next)) { break }
  }

  false
}

// `ends` has the position after each value.
fn may_trail(tokens: Tokens, at: Int, ends: Set<Int>) -> Bool {
  word = tokens.text(at)
  is_alternative = alternatives.has(word) and tokens.text(at - 1) is "and" | "or"
  if not trailing_words.has(word) and not is_alternative { return false }

  // As in "plus references" or "or under the chart".
  if grammar.may_name_a_thing(tokens, at + 1) or grammar.determiners.has(tokens.text(at + 1)) {
    return false
  }

  for earlier in reverse at - longest_reach..=at {
    if ends.has(earlier) or tokens.text(earlier) == "grade" { return true }
    if grammar.ends_sentence(tokens.text(earlier - 1)) { break }
  }

  false
}

// Whether this is a sign such as ≲, and not part of a sum.
fn is_relation(word: Str) -> Bool {
  word is not "=" | "+" | "×" | "÷" | "|"
    and word.chars.any(c => unicode.category(c) is :math_symbol)
}
