// Finds the facts in a text, which are all that the service compares between a requirement and its
// passages.
import ./qualifiers { Qualifier }
import ./quantities
import ./tokens { Found, Tokens }
import ./values { Value }

pub type Fact = value(value: Value, limit: Qualifier?) | word(Qualifier)

// Each fact in order, with the words in which it was first written.
pub type Facts = Map<Fact, Text>

pub fn facts_in(text: Str) -> Facts {
  var reader = Reader { tokens: Tokens(text) }, at = 0
  while at < reader.tokens.size() { at = reader.step(at) }
  reader.release_limit()
  reader.facts
}

data Limit { qualifier: Qualifier, start: Int, end: Int }

// `waiting` is a limit that hasn't reached its value yet, as in "the maximum length is".
type Reader { tokens: Tokens, facts: Facts = Map(), waiting: Limit? = none }

// Reads whatever is at this position, and returns the next.
fn Reader.step(edit self, at: Int) -> Int {
  if values.read(@tokens, at) is some(found) {
    return @add_range(at, found) else @add_value(at, found)
  }

  if qualifiers.read(@tokens, at) is some(Found { value: qualifier, end }) {
    // "Before you write 500 words" doesn't limit the 500.
    is_loose = qualifier is :before | :after and not qualifiers.leads_to_value(@tokens, end)
    if qualifier.is_limit and not is_loose {
      @release_limit()
      @waiting = Limit { qualifier, start: at, end }
    } else {
      @add(:word(qualifier), at, end)
    }

    return end
  }

  if @tokens.text(at) is "." | "," | ";" | "!" | "?" | "\n" { @release_limit() }
  at + 1
}

fn Reader.add(edit self, fact: Fact, start: Int, end: Int) {
  if not @facts.has(fact) { @facts[fact] = @tokens.written(start, end) }
}

// A limit that found no value is a fact by itself.
fn Reader.release_limit(edit self) {
  if @waiting.take() is some(limit) { @add(:word(limit.qualifier), limit.start, limit.end) }
}

// Reads "3 to 5 pages" as at least 3 pages and at most 5, and returns where that ends.
fn Reader.add_range(edit self, at: Int, low: Found<Value>) -> Int? {
  high = try values.read(@tokens, try quantities.rest_of_range(@tokens, at, low.end))
  if not values.can_span(low.value, high.value) { return none }

  @release_limit()
  @add(:value(low.value, :at_least), at, high.end)
  @add(:value(high.value, :at_most), at, high.end)
  high.end
}

fn Reader.add_value(edit self, at: Int, found: Found<Value>) -> Int {
  Found { value, end } = found
  if @waiting is some(limit) and (value is :quantity(_) or @tokens.skip(limit.end, "the") == at) {
    @add(:value(value, limit.qualifier), limit.start, end)

    // "Before 5pm on Friday" limits the day as well as the time.
    @waiting = @rest_of_moment(found).map(next => Limit { ..limit, start: at, end: next })
    return end
  }

  if value is :quantity(_) and qualifiers.read_trailing(@tokens, end) is some(limit) {
    @add(:value(value, limit.value), at, limit.end)
    return limit.end
  }

  @add(:value(value, none), at, end)
  end
}

// Where the date is that goes with this time, or the time that goes with this date.
fn Reader.rest_of_moment(self, found: Found<Value>) -> Int? {
  var next = found.end
  for filler in [",", "on", "at", "the"] { next = @tokens.skip(next, filler) }
  if found.value is :when(_) and values.read(@tokens, next)?.value is some(:when(_)) {
    next
  } else {
    none
  }
}
