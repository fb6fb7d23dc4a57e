// Finds the facts in a text, which are all that the service compares between a requirement and its
// passages.
import ./qualifiers { Qualifier }
import ./quantities
import ./tokens { Found, Tokens }
import ./trailing { Trailing }
import ./values { Value }

pub type Fact = value(value: Value, limit: Qualifier?) | word(Qualifier)

// Each fact in order, with the words in which it was first written.
pub type Facts = Map<Fact, Text>

pub fn facts_in(text: Str) -> Facts {
  var reader = Reader { tokens: Tokens(text) }, at = 0
  while at < reader.tokens.size() { at = reader.step(at) }
  reader.release_limit()

  var facts = Facts()
  for Mention { fact, start, end } in reader.mentions {
    if not facts.has(fact) { facts[fact] = reader.tokens.written(start, end) }
  }

  facts
}

data Mention { fact: Fact, start: Int, end: Int }
data Limit { qualifier: Qualifier, start: Int, end: Int }

type Reader {
  tokens: Tokens,
  mentions: List<Mention> = [],
  values: List<Int> = [],  // which of the mentions are values
  // a limit that hasn't reached its value yet, as in "the maximum length is"
  waiting: Limit? = none,
}

// Reads whatever is at this position, and returns the next.
fn Reader.step(edit self, at: Int) -> Int {
  if values.read(@tokens, at) is some(found) {
    return @add_range(at, found) else @add_value(at, found)
  }

  if trailing.read(@tokens, at) is some(limit) and @add_trailing(limit) { return limit.end }

  if qualifiers.read(@tokens, at) is some(Found { value: qualifier, end }) {
    // "Before you write 500 words" doesn't limit the 500.
    is_loose = qualifier is :before | :after and not qualifiers.leads_to_value(@tokens, end)
    if qualifier.is_limit and not is_loose {
      @release_limit()
      @waiting = Limit { qualifier, start: at, end }
    } else {
      @add(:word(qualifier), at, end)
    }

    return end
  }

  if @tokens.text(at) is "." | "," | ";" | "!" | "?" | "\n" { @release_limit() }
  at + 1
}

fn Reader.add(edit self, fact: Fact, start: Int, end: Int) {
  if fact is :value(_, _) { @values.push(@mentions.size) }
  @mentions.push(Mention { fact, start, end })
}

// A limit that found no value is a fact by itself.
fn Reader.release_limit(edit self) {
  if @waiting.take() is some(limit) { @add(:word(limit.qualifier), limit.start, limit.end) }
}

// Reads "3 to 5 pages" as at least 3 pages and at most 5, and returns where that ends.
fn Reader.add_range(edit self, at: Int, low: Found<Value>) -> Int? {
  high = try values.read(@tokens, try quantities.rest_of_range(@tokens, at, low.end))
  if not values.can_span(low.value, high.value) { return none }

  @release_limit()
  @add(:value(low.value, :at_least), at, high.end)
  @add(:value(high.value, :at_most), at, high.end)
  high.end
}

fn Reader.add_value(edit self, at: Int, found: Found<Value>) -> Int {
  Found { value, end } = found
  if @waiting is some(limit) and (value is :quantity(_) or @tokens.skip(limit.end, "the") == at) {
    @add(:value(value, limit.qualifier), limit.start, end)

    // "Before 5pm on Friday" limits the day as well as the time.
    @waiting = @rest_of_moment(found).map(next => Limit { ..limit, start: at, end: next })
    return end
  }

  @add(:value(value, none), at, end)
  end
}

// Where the date is that goes with this time, or the time that goes with this date.
fn Reader.rest_of_moment(self, found: Found<Value>) -> Int? {
  var next = found.end
  for filler in [",", "on", "at", "the"] { next = @tokens.skip(next, filler) }
  if found.value is :when(_) and values.read(@tokens, next)?.value is some(:when(_)) {
    next
  } else {
    none
  }
}

// Gives this limit to the value that it follows. Returns false if it isn't a limit after all.
fn Reader.add_trailing(edit self, limit: Trailing) -> Bool {
  index = @limited_by(limit) else {
    // "Grade B or above" has no value, but mustn't become "or below".
    if limit.is_certain(@tokens) { @add(:word(limit.qualifier), limit.start, limit.end) }
    return limit.is_certain(@tokens)
  }

  Mention { fact, start, .. } = @mentions[index]
  :value(value, earlier) = fact else panic("`values` lists only values")
  if earlier is none or earlier == limit.qualifier {
    @mentions[index] = Mention { fact: :value(value, limit.qualifier), start, end: limit.end }
  } else if @tokens.text(limit.start) is "or" | "and" {
    @add(:value(value, limit.qualifier), start, limit.end)
  } else {
    return false  // as in "over the 500-word limit"
  }

  true
}

// Which of the mentions this limit is for.
fn Reader.limited_by(self, limit: Trailing) -> Int? {
  index = try @values.last()
  last = @mentions[index]
  if last.end == limit.follows(@tokens) and @tokens.text(limit.start) is "or" | "and" {
    return index
  }

  if not limit.reaches(@tokens, last.end) { return none }

  // In "two 500-word essays or more", the last value is part of what the one before it counts.
  if last.end < limit.follows(@tokens)
      and not last.is_count()
      and @values.get(@values.size - 2) is some(outer)
      and @mentions[outer].is_count()
      and trailing.is_one_name(@tokens, @mentions[outer].end, last.start) {
    return outer
  }

  if last.fact is :value(:quantity(_), _) { index } else { none }
}

// Whether this is a number of things, such as essays, which aren't units that the service knows.
fn Mention.is_count(self) -> Bool {
  @fact is :value(value, _) and value is :quantity(_) and not value.is_measure()
}
