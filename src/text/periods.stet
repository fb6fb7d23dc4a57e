// Reads a time that has no number, such as "summer" or "the previous day". None of these converts
// to another, so each is returned as a text to match.
import ./dates
import ./grammar
import ./numbers
import ./placing
import ./tokens { Found, Tokens }
import ./units

pub fn read(tokens: Tokens, at: Int) -> Found<Text>? {
  if season(tokens, at) is some(name) { return Found { value: name, end: at + 1 } }
  relative(tokens, at) else bare(tokens, at)
}

const plain_seasons: List<Text> = [
  "summer", "autumn", "winter", "easter", "christmas", "michaelmas",
]

// These have other meanings.
const doubtful_seasons: List<Text> = ["spring", "fall", "hilary", "lent", "trinity"]

pub fn is_season(word: Str) -> Bool { plain_seasons.has(word) or doubtful_seasons.has(word) }

fn season(tokens: Tokens, at: Int) -> Text? {
  (word, next) = (tokens.text(at), tokens.text(at + 1))
  if plain_seasons.has(word) { return word }
  if not doubtful_seasons.has(word) { return none }

  names_period = next is "term" | "semester" | "break" | "holiday" | "vacation"
    or (numbers.digits(next) is some(number) and dates.is_year(number))
  follows_time_word = word is "spring" | "fall"
    and tokens.text(before_the(tokens, at)) is "in" | "by" | "until" | "before" | "after" | "next"
      | "last"
  if not names_period and not follows_time_word { return none }
  if word == "fall" { "autumn" } else { word }
}

// Reads "next week", "the same day" or "every other month".
fn relative(tokens: Tokens, at: Int) -> Found<Text>? {
  which: Str = match tokens.text(at) {
    "next" | "following" => "next"
    "previous" | "preceding" => "previous"
    "this" | "last" | "same" | "other" | "alternate" | "few" | "several" => tokens.text(at)
    else => return none
  }

  // "This term" and "the same term" are as likely to be about a word.
  if tokens.text(at + 1) == "term" and which is not "next" | "last" | "previous" { return none }
  Found { value: name, end } = try period(tokens, at + 1)
  Found { value: "{which} {name}", end }
}

// Reads the week in "the end of the week" or "the week before".
fn bare(tokens: Tokens, at: Int) -> Found<Text>? {
  of_at = if tokens.text(at - 1) == "this" { at - 2 } else { before_the(tokens, at) }
  is_divided = tokens.text(of_at) == "of" and placing.is_portion_noun(tokens.text(of_at - 1))
  if is_divided and tokens.text(at) is "module" | "course" {
    return Found { value: tokens.text(at), end: at + 1 }
  }

  if not is_divided and tokens.text(at - 1) != "the" { return none }
  found = try period(tokens, tokens.skip(at, "academic"))
  is_offset = tokens.text(at) != "term"
    and tokens.text(found.end) is "before" | "after" | "prior" | "following"
  if is_divided or is_offset { found } else { none }
}

fn period(tokens: Tokens, at: Int) -> Found<Text>? {
  if tokens.text(at) is "term" | "semester" { return Found { value: tokens.text(at), end: at + 1 } }
  unit = try units.read(tokens, at)
  if unit.value.is_time() { Found { value: unit.value.name, end: unit.end } } else { none }
}

// The position of the word before this one, or before its "the".
fn before_the(tokens: Tokens, at: Int) -> Int {
  if tokens.text(at - 1) == "the" { at - 2 } else { at - 1 }
}

// Reads the zone after a time of day, as in "5pm ET" or "5pm New York time".
pub fn zone(tokens: Tokens, at: Int) -> Found<Text>? {
  if not grammar.may_name_a_thing(tokens, at) or dates.read(tokens, at) is not none { return none }

  (word, written) = (tokens.text(at), tokens.written(at, at + 1))
  is_initials = word.size <= 4 and written.ends_with("T") and written == written.upper_ascii()
  if is_initials or word is "eastern" | "central" | "mountain" | "pacific" {
    return Found { value: word, end: tokens.skip(at + 1, "time") }
  }

  if not tokens.is_capitalized(at) and word != "local" { return none }
  if tokens.text(at + 1) == "time" { return Found { value: word, end: at + 2 } }
  has_two_words = grammar.may_name_a_thing(tokens, at + 1) and tokens.text(at + 2) == "time"
  if has_two_words { Found { value: "{word}-{tokens.text(at + 1)}", end: at + 3 } } else { none }
}
