// Reads the small words that change what a sentence asks for, such as "unless" and "at least".
import ./moments
import ./tokens { Found, Tokens, phrase_map }
import ./values

// A limit belongs to a value if there's one for it, so that "at least 3 and at most 5" can't be
// turned around.
pub table Qualifier | is_limit: Bool {
  exception         | false
  condition         | false
  negation          | false
  only              | false
  permission        | false
  obligation        | false
  advice            | false
  choice            | false
  each              | false
  deadline          | false
  next              | false
  last              | false
  start_of          | false
  middle_of         | false
  end_of            | false
  at_least          | true
  at_most           | true
  more_than         | true
  less_than         | true
  about             | true
  before            | true
  after             | true
  since             | true
}

// Phrases that count wherever they are.
table anywhere(qualifier: Qualifier) -> Str {
  :exception  => "unless, except, apart from, other than, with the exception of"
  :condition  => "if, provided that, providing that, as long as, so long as, in the event, should you"
  :negation   => """
    not, no, never, none, nothing, nobody, no one, neither, nor, without, cannot, can not, may not,
    not allowed, not permitted, avoid, prohibited, forbidden, excluding, excludes, excluded
    """
  :only       => "only, solely, exclusively"
  :permission => "may, can, optional, optionally, allowed, permitted"
  :obligation => "must, shall, required, mandatory, compulsory, have to, has to, need to, needs to"
  :advice     => "should, ought, recommended, advised, encouraged"
  :choice     => "or, either"
  :each       => "each, every, per"
  :deadline   => """
    due, deadline, no later than, not later than, on or before, at or before, in or before,
    at the latest
    """
  :at_least   => "at least, minimum, no fewer than, no less than, not fewer than, not less than, ≥, > ="
  :at_most    => """
    at most, maximum, max, word limit, page limit, time limit, no more than, not more than,
    no longer than, not exceed, not exceeding, may not exceed, cannot exceed, ≤, < =
    """
  :more_than  => "more than, longer than, greater than, exceed, exceeds, exceeding"
  :less_than  => "less than, fewer than, shorter than"
  :about      => "approximately, roughly, plus or minus, ±, + / -"
  :before     => "before, prior to, earlier than"
  :after      => "after, later than"
  :since      => "on or after, at or after, in or after"
  _           => ""
}

// Phrases that only count just before a value, since "write about whales" isn't an estimate.
table leading(qualifier: Qualifier) -> Str {
  :deadline  => "by, until"
  :next      => "next"
  :last      => "the last, the final"
  :start_of  => "start of, beginning of, early"
  :middle_of => "middle of, mid, mid -"
  :end_of    => "end of, late"
  :at_most   => "up to, within"
  :more_than => "over, above, >"
  :less_than => "under, below, <"
  :about     => "about, around, approx, approx ., ~"
  _          => ""
}

const anywhere_phrases: Map<Text, Qualifier> = phrase_map(Qualifier.all, it => anywhere(it))
const leading_phrases: Map<Text, Qualifier> = phrase_map(Qualifier.all, it => leading(it))

pub fn read(tokens: Tokens, at: Int) -> Found<Qualifier>? {
  if tokens.text(at).ends_with("n't") { return Found { value: :negation, end: at + 1 } }
  if tokens.phrase(at, anywhere_phrases) is some(found) { return found }

  found = try tokens.phrase(at, leading_phrases)
  is_deadline = found.value is :deadline and moments.find(tokens, found.end) is not none
  if is_deadline or leads_to_value(tokens, found.end) { found } else { none }
}

pub fn leads_to_value(tokens: Tokens, at: Int) -> Bool {
  values.read(tokens, tokens.skip(at, "the")) is not none
}
