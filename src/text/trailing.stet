// Reads a limit that's written after its value, as in "10 slides or fewer". The same words have
// other uses, as in "2 essays on old or more recent art", so their neighbours have to decide.
import ./articles
import ./grammar { may_name_a_thing }
import ./numbers
import ./qualifiers { Qualifier }
import ./quantities
import ./tokens { Tokens, phrase_map }

pub data Trailing { qualifier: Qualifier, start: Int, end: Int }

table phrases(qualifier: Qualifier) -> Str {
  :at_least => """
    or more, or over, or above, or higher, or longer, or greater, or larger, or bigger, or older,
    or upwards, and over, and above, and up, and upwards, at least, at the least, at the very least,
    minimum, min, lower limit, +, plus
    """
  :at_most  => """
    or fewer, or less, or under, or below, or lower, or shorter, or smaller, or younger,
    and under, and below, at most, at the most, at the very most, maximum, max, upper limit, limit
    """
  :about    => "or so, or thereabouts, approximately, approx"
  :since    => "or later, or after, and later, onward, onwards, at the earliest"
  :deadline => "or earlier, or sooner, or before, and earlier"
  _         => ""
}

const by_phrase: Map<Text, Qualifier> = phrase_map(Qualifier.all, it => phrases(it))

pub fn read(tokens: Tokens, at: Int) -> Trailing? {
  if qualifiers.is_minutes(tokens, at) { return none }

  // "500 plus words" has a limit, but "500 words plus references" doesn't.
  if tokens.text(at) == "plus" and numbers.read(tokens, at - 1) is none { return none }

  found = try tokens.phrase(at, by_phrase)
  limit = Trailing { qualifier: found.value, start: at, end: found.end }
  is_in_doubt = (tokens.text(at) == "and"
      or tokens.text(found.end - 1) is "before" | "after" | "earliest")
    and not limit.is_complete(tokens)
  if is_in_doubt or limit.points_both_ways(tokens) or limit.leads_on(tokens) { none } else { limit }
}

// The position after the words of a limit if they're here, and otherwise the same position.
pub fn skip(tokens: Tokens, at: Int) -> Int { tokens.phrase(at, by_phrase)?.end else at }

// Whether this is like "or more", which can follow any kind of value, and unlike "maximum".
pub fn Trailing.is_comparison(self, tokens: Tokens) -> Bool { tokens.text(@start) is "or" | "and" }

pub fn Trailing.is_for_time(self) -> Bool { @qualifier is :since | :deadline }

// "More or less" and "sooner or later" don't limit anything.
fn Trailing.points_both_ways(self, tokens: Tokens) -> Bool {
  @is_comparison(tokens)
    and by_phrase.get("or {tokens.text(@start - 1)}") is some(other)
    and (other, @qualifier) is (:at_least, :at_most)
      | (:at_most, :at_least)
      | (:since, :deadline)
      | (:deadline, :since)
}

// Whether this belongs to the next value, as in "5 pages at least two days early".
fn Trailing.leads_on(self, tokens: Tokens) -> Bool {
  if tokens.text(@end) == "than" { return true }
  if (@is_comparison(tokens) or @is_for_time()) and not @ends_in_preposition(tokens) {
    return false
  }

  // The full stop ends a sentence in "Use 5 pages max. 2 are for notes", but not in "2 essays (max.
  // 500 words)".
  is_set_off = @follows(tokens) < @start
  next = tokens.skip(if is_set_off { qualifiers.after_stop(tokens, @end) } else { @end }, "of")
  if tokens.kind(next) is some(:figures)
      or numbers.read(tokens, tokens.skip(next, "£")) is not none {
    return true
  }

  // "A page" is a value too, except in a rate such as "300 words maximum a page".
  is_bare_word = not is_set_off and @end == @start + 1 and tokens.kind(@start) is some(:word)
  if not is_bare_word and articles.is_at(tokens, next) { return true }

  // "At least a week" is a length of time, but "at least each week" and "maximum a week" are rates.
  (tokens.text(next - 1) == "of" or tokens.text(@start) == "at")
    and tokens.text(next) is not "per" | "each" | "every" | "/"
    and quantities.read(tokens, next) is not none
}

fn Trailing.ends_in_preposition(self, tokens: Tokens) -> Bool {
  tokens.text(@end - 1) is "over" | "under" | "above" | "below" | "before" | "after"
}

// Whether it isn't the start of a phrase such as "or more recent art" or "or under the table".
fn Trailing.is_complete(self, tokens: Tokens) -> Bool {
  has_object = @ends_in_preposition(tokens) and grammar.determiners.has(tokens.text(@end))
  not has_object and not may_name_a_thing(tokens, @end)
}

// Whether this can only be a limit, whichever value it's for.
pub fn Trailing.is_certain(self, tokens: Tokens) -> Bool {
  tokens.text(@start) == "or" and @qualifier is not :about and @is_complete(tokens)
}

// Where the words end that come before this, which may be set off by a comma or a bracket.
pub fn Trailing.follows(self, tokens: Tokens) -> Int {
  if tokens.text(@start - 1) is "," | "(" { @start - 1 } else { @start }
}

// Whether this follows the time that ends at `from`, or its last words, as in "Friday lunchtime".
pub fn Trailing.is_just_after(self, tokens: Tokens, from: Int) -> Bool {
  to = @follows(tokens)
  to <= from + 2 and is_one_name(tokens, from, to)
}

const longest_description = 12

// Whether this limits the quantity that ends at `from`. The words between can only say what's
// counted, as "journal articles" or "slides of text" does.
pub fn Trailing.reaches(self, tokens: Tokens, from: Int) -> Bool {
  if from == @start { return true }

  (first_word, to) = (tokens.text(@start), @follows(tokens))
  if first_word == "+" or to - from > longest_description { return false }

  is_name = is_one_name(tokens, from, to)
  is_plural = to > from and grammar.singular(tokens.text(to - 1)) is not none
  is_described = is_description(tokens, from, to, is_plural)

  // The sentence may go on, as in "10 slides of text or fewer covering it".
  is_closed = @is_complete(tokens) or is_aside(tokens.text(@end))
  match first_word {
    "or" | "and" => (is_name and (is_plural or to - from <= 1)) or (is_described and is_closed)

    // There's one in "a 10-slide limit", but not in "3 factors limit the growth".
    "limit" => is_name and not is_plural and to == @start and @is_complete(tokens)

    // A comma may start a remark such as "at least for now", or "maximum: 500 words".
    _ if to < @start =>
      is_described and tokens.kind(@end) is not some(:word) and tokens.text(@end) != ":"

    // The maximum in "3 causes of the solar maximum" is what's counted.
    else => (is_name and is_plural)
      or (is_described and is_closed and (is_plural or not has_word(tokens, from, to, "the")))
  }
}

fn is_aside(word: Str) -> Bool {
  word == "please"
    or (["ing", "ed", "ly"].any(it => word.ends_with(it)) and not word.ends_with("eed"))
}

// Whether the words here may make a gap between two times, as in "a week or more before the exam".
pub fn sets_gap(tokens: Tokens, at: Int) -> Bool {
  grammar.GapWord.from_name(tokens.text(tokens.skip(at, "in")))?.takes_limit == true
}

// Whether these are just the words of a name, such as "peer-reviewed articles".
pub fn is_one_name(tokens: Tokens, from: Int, to: Int) -> Bool {
  for at in from..to {
    if not is_in_name(tokens, at) { return false }
  }

  true
}

fn is_in_name(tokens: Tokens, at: Int) -> Bool {
  may_name_a_thing(tokens, at) or (tokens.text(at) == "-" and tokens.is_joined(at))
}

// Whether these are names with small words to link them, as in "photos on each slide".
fn is_description(tokens: Tokens, from: Int, to: Int, ends_in_plural: Bool) -> Bool {
  for at in from..to {
    is_link = match tokens.text(at) {
      "of" | "in" | "on" | "for" | "from" | "about" | "per" | "/" => at + 1 < to
      "the" | "these" | "those" | "your" => at + 1 < to
      "and" | "or" | "with" => ends_in_plural  // and not in "2 passes with merit or above"
      "each" => true
      else => false
    }

    if not is_link and not is_in_name(tokens, at) { return false }
  }

  true
}

fn has_word(tokens: Tokens, from: Int, to: Int, word: Str) -> Bool {
  for at in from..to {
    if tokens.text(at) == word { return true }
  }

  false
}
