// Reads the words that place a time, as in "the end of March" or "next Monday".
import ./dates
import ./moments
import ./numbers
import ./periods
import ./tokens { Found, Tokens }
import ./values { Value }

pub type Portion = start | middle | end

// Each word for a portion of a time. A noun needs an "of" after it.
pub table PortionWord | portion: Portion | is_noun: Bool {
  start               | :start           | true
  beginning           | :start           | true
  early               | :start           | false
  middle              | :middle          | true
  mid                 | :middle          | false
  end                 | :end             | true
  late                | :end             | false
}

// The ways to say this portion, between commas, as `phrase_map` takes them.
pub fn Portion.phrases(self) -> Text {
  PortionWord.all
    .filter(it => it.portion == self)
    .map(it => "{it.name}{if it.is_noun { " of" } else { "" }}")
    .join(", ")
}

pub fn is_portion_noun(word: Str) -> Bool { PortionWord.from_name(word)?.is_noun == true }

pub fn is_portion_adjective(word: Str) -> Bool { PortionWord.from_name(word)?.is_noun == false }

// Whether a limit reaches over this word to its time, even where the two aren't read as one value,
// as in "by this Friday" or "by the end of chapter 3". "Previous" and "following" aren't here, so a
// limit only reaches over one of those if it's read along with its time.
pub fn may_lead_in(word: Str) -> Bool {
  word is "the" | "this" | "of" | "-" | "next" | "last" | "final" | "first" | "second" | "third"
      | "fourth"
    or PortionWord.from_name(word) is not none
}

pub const longest_lead_in = 5

const most_places = 3  // as in "the end of the last Friday"

pub fn read(tokens: Tokens, at: Int) -> Found<Value>? { placed(tokens, at, most_places) }

// Reads "start of", "mid-" or "late in".
fn portion_at(tokens: Tokens, at: Int) -> Found<Portion>? {
  word = try PortionWord.from_name(tokens.text(at))
  next = tokens.text(at + 1)
  if word.is_noun and next != "of" { return none }
  Found {
    value: word.portion,
    end: if word.is_noun or next is "-" | "in" { at + 2 } else { at + 1 },
  }
}

fn placed(tokens: Tokens, at: Int, depth: Int) -> Found<Value>? {
  decreases depth

  if depth <= 0 { return none }
  start = tokens.skip(at, "the")
  portion = portion_at(tokens, start) else return picked(tokens, start)
  for time_at in portion.end..=portion.end + 1 {
    if (placed(tokens, time_at, depth - 1) else values.read_unplaced(tokens, time_at))
        is some(found) {
      // Work may be "late in the morning" in another sense.
      is_doubtful = tokens.text(portion.end - 1) == "in" and not moments.is_month(found.value)
      if is_doubtful or not moments.is_time(tokens, found) { return none }
      return Found {
        value: :placed(portion.value.name, moments.year(tokens, found) else found.value),
        end: found.end,
      }
    }

    if tokens.text(time_at) is not "the" | "this" { break }
  }

  none
}

// Reads "next Monday", "last summer" or "the second Friday".
fn picked(tokens: Tokens, at: Int) -> Found<Value>? {
  follows_the = tokens.text(at - 1) == "the"
  place: Found<Text> = match tokens.text(at) {
    "next" | "last" | "previous" => Found { value: tokens.text(at), end: at + 1 }
    "following" if follows_the => Found { value: "next", end: at + 1 }
    "final" if follows_the => Found { value: "last", end: at + 1 }
    else => {
      rank = try numbers.ordinal(tokens, at)
      if dates.read(tokens, rank.end)?.value is not some(:weekday(_)) { return none }
      Found { value: "{rank.value}", end: rank.end }
    }
  }

  Found { value, end } = try values.read_unplaced(tokens, place.end)
  is_named = value is :when(_) or (value is :verbatim(text) and periods.is_season(text))
  if is_named { Found { value: :placed(place.value, value), end } } else { none }
}

// The time that's placed by the words from `start` to `end`, and where its own words start.
pub fn time_within(tokens: Tokens, start: Int, end: Int) -> (Value, Int) {
  for at in start + 1..end {
    if values.read_unplaced(tokens, at) is some(found) and found.end == end {
      return (moments.year(tokens, found) else found.value, at)
    }
  }

  panic("a placed time ends in a time")
}

// Where the part is in "the end of lecture 3".
pub fn find_part(tokens: Tokens, at: Int) -> Int? {
  end = (try portion_at(tokens, tokens.skip(at, "the"))).end
  if values.read_unplaced(tokens, end)?.value is some(:numbered(_, _)) { end } else { none }
}
