// Reads the small words that change what a sentence asks for, such as "unless" and "at least".
import ./moments
import ./placing { Portion }
import ./symbols
import ./tokens { Found, Tokens, phrase_map }
import ./values

// A limit belongs to a value if there's one for it, so that "at least 3 and at most 5" can't be
// turned around.
pub table Qualifier | is_limit: Bool {
  exception         | false
  condition         | false
  negation          | false
  only              | false
  permission        | false
  obligation        | false
  advice            | false
  choice            | false
  each              | false
  both              | false
  all_of            | false
  deadline          | false
  next              | false
  last              | false
  start_of          | false
  middle_of         | false
  end_of            | false
  at_least          | true
  at_most           | true
  more_than         | true
  less_than         | true
  about             | true
  before            | true
  after             | true
  since             | true
}

// Phrases that count wherever they are.
table anywhere(qualifier: Qualifier) -> Str {
  :exception  => """
    unless, except, excepting, apart from, aside from, other than, with the exception of, barring,
    save for, save when, save where
    """
  :condition  => "if, provided that, providing that, as long as, so long as, in the event, should you"
  :negation   => """
    not, no, never, none, nothing, nobody, no one, neither, nor, without, cannot, can not, may not,
    not allowed, not permitted, avoid, prohibited, forbidden, exclude, excluding, excludes,
    excluded, exclusive of, omit, leave out, refrain, banned, barred, disallowed, unacceptable,
    ruled out, dont, doesnt, mustnt, shouldnt, isnt, arent
    """
  :only       => "only, solely, exclusively"
  :permission => "may, can, optional, optionally, allowed, permitted"
  :obligation => "must, shall, required, mandatory, compulsory, have to, has to, need to, needs to"
  :advice     => "should, ought, recommended, advised, encouraged"
  :choice     => "or, either"
  :each       => "each, every, per"
  :both       => "both"
  :all_of     => "all"
  :deadline   => """
    due, deadline, no later than, not later than, on or before, at or before, in or before,
    at the latest
    """
  :at_least   => """
    at least, at the very least, minimum, min, no fewer than, no less than, not fewer than,
    not less than, no shorter than, ≥, ⩾, ≧, > =
    """
  :at_most    => """
    at most, at the very most, maximum, max, word limit, page limit, time limit, no more than,
    not more than, no longer than, no greater than, not exceed, not exceeding, not to exceed,
    may not exceed, cannot exceed, ≤, ⩽, ≦, < =
    """
  :more_than  => "more than, longer than, greater than, in excess of, exceed, exceeds, exceeding"
  :less_than  => "less than, fewer than, shorter than"
  :about      => "approximately, approx, roughly, plus or minus, ±, + / -"
  :before     => "before, prior to, earlier than"
  :after      => "after, later than"
  :since      => "on or after, at or after, in or after"
  _           => ""
}

// Phrases that only count just before a value, since "write about whales" isn't an estimate. A
// word such as "next" or "early" only gets here if placing.stet didn't read it as part of a time.
table leading(qualifier: Qualifier) -> Text {
  :deadline  => "by, until"
  :next      => "next"
  :last      => "the last, the final"
  :start_of  => Portion.start.phrases()
  :middle_of => Portion.middle.phrases() + ", mid -"
  :end_of    => Portion.end.phrases()
  :at_least  => "at the least, upwards of, lower limit of, no lower than, no smaller than"
  :at_most   => """
    up to, upto, up to and including, within, at the most, limit of, upper limit of, cap of,
    ceiling of, limited to, capped at, no higher than, no larger than
    """
  :more_than => "over, above, higher than, larger than, >"
  :less_than => "under, below, lower than, smaller than, <"
  :about     => "about, around, circa, ca, in the region of, ~, ≈"
  :before    => "ahead of, in advance of, sooner than"
  _          => ""
}

const anywhere_phrases: Map<Text, Qualifier> = phrase_map(Qualifier.all, it => anywhere(it))
const leading_phrases: Map<Text, Qualifier> = phrase_map(Qualifier.all, it => leading(it))

pub fn read(tokens: Tokens, at: Int) -> Found<Qualifier>? {
  if tokens.text(at).ends_with("n't") { return Found { value: :negation, end: at + 1 } }
  if is_minutes(tokens, at) { return none }
  if phrase(tokens, at, anywhere_phrases) is some(found) { return found }

  found = try phrase(tokens, at, leading_phrases)
  is_for_time = found.value is :deadline | :before and moments.find(tokens, found.end) is not none
  if is_for_time or leads_to_value(tokens, found.end) { found } else { none }
}

fn phrase(tokens: Tokens, at: Int, phrases: Map<Text, Qualifier>) -> Found<Qualifier>? {
  Found { value, end } = try tokens.phrase(at, phrases)
  Found { value, end: after_stop(tokens, end) }
}

// Skips the full stop in "min. 500 words", which doesn't end a sentence.
pub fn after_stop(tokens: Tokens, at: Int) -> Int {
  is_abbreviation = tokens.text(at - 1) is "min" | "max" | "approx" | "ca"
  goes_on = tokens.kind(at + 1) is not none and not tokens.is_capitalized(at + 1)
  if is_abbreviation and goes_on { tokens.skip(at, ".") } else { at }
}

// "Min" is read along with its number when it's a unit, except in "10 or more min", "10+ min" and
// "10 extra ml·min".
pub fn is_minutes(tokens: Tokens, at: Int) -> Bool {
  if tokens.text(at) != "min" { return false }
  tokens.text(at - 1) is "more" | "fewer" | "less" | "+"
    or [at - 1, at - 2].any(first => symbols.read(tokens, first) is some(unit) and at < unit.end)
}

pub fn leads_to_value(tokens: Tokens, at: Int) -> Bool {
  values.read(tokens, tokens.skip(at, "the")) is not none
}
