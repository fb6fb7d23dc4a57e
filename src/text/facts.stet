// Finds the facts in a text, which are all that the service compares between a requirement and its
// passages.
import ./articles
import ./compounds
import ./grammar
import ./moments
import ./parts
import ./periods
import ./placing
import ./preparing
import ./qualifiers { Qualifier }
import ./quantities
import ./symbols
import ./tokens { Found, Tokens }
import ./trailing { Trailing }
import ./values { Value }

pub type Fact = value(value: Value, limit: Qualifier?) | word(Qualifier)

// The words in which a fact was first written, and how many times it's in the text.
pub data Usage { words: Text, times: Int }

// Each fact in order.
pub type Facts = Map<Fact, Usage>

pub fn facts_in(text: Str) -> Facts { Reading(text).facts() }

// Whether it's there with any limit, or none.
pub spec fn has_value(facts: Facts, value: Value) -> Bool {
  any fact, _ in facts { fact is :value(other, _) and other == value }
}

pub fn values_in(facts: Facts) -> Set<Value> {
  claim every value: Value { result.has(value) == has_value(facts, value) }

  Set.of(facts.keys().filter_map(fact => if fact is :value(value, _) { value } else { none }))
}

// A fact, and the tokens that it's written in.
pub data Mention { fact: Fact, start: Int, end: Int }

// `passed_over` has the positions of the tokens in which the reader saw nothing.
pub data Reading { tokens: Tokens, mentions: List<Mention>, passed_over: List<Int> }

pub fn Reading.new(text: Str) -> Reading { Reading.of(preparing.prepare(text)) }

pub fn Reading.of(take prepared: Tokens) -> Reading {
  var reader = Reader { tokens: prepared }
  var at = 0
  while at < reader.tokens.size() { at = reader.step(at) }
  reader.release_limit()

  Reader { tokens, mentions, passed_over, .. } = take reader
  Reading { tokens, mentions, passed_over }
}

// The same mentions, among fewer tokens. None of those that are dropped may start or end one.
pub fn Reading.without(self, dropped: Set<Int>) -> Reading {
  positions = dropped.keys().sorted()
  Reading {
    tokens: @tokens.without(dropped),
    mentions: @mentions.map(it => Mention {
      ..it,
      start: moved(it.start, positions),
      end: moved(it.end, positions),
    }),
    passed_over: @passed_over.filter(at => not dropped.has(at)).map(at => moved(at, positions)),
  }
}

// Where this token is once those at the `dropped` positions have gone. They're in order.
fn moved(at: Int, dropped: [Int]) -> Int { at - dropped.partition_point(it => it < at) }

pub fn Reading.facts(self) -> Facts {
  var facts = Facts()
  for Mention { fact, start, end } in @mentions {
    facts.get_or_insert_by(fact, () => Usage {
      words: @tokens.written(start, end),
      times: 0,
    }).times += 1
  }

  facts
}

data Limit { qualifier: Qualifier, start: Int, end: Int }

// A value, where it ends, and which of the mentions has it.
data Seen { found: Found<Value>, mention: Int }

// `waiting` is a limit that hasn't reached its value yet, as in "the maximum length is".
type Reader {
  tokens: Tokens,
  mentions: List<Mention> = [],
  seen: List<Seen> = [],
  waiting: Limit? = none,
  passed_over: List<Int> = [],
}

// Reads whatever is at this position, and returns the next.
fn Reader.step(edit self, at: Int) -> Int {
  if @seen.last() is some(last) and quantities.is_power_of(@tokens, at, last.found.end) {
    return compounds.divisors(@tokens, symbols.following(@tokens, at + 1).end).end
  }

  if @value_after(@seen.last()?.found, at) is some(found) {
    return @add_range(at, found) else @add_value(at, found)
  }

  if trailing.read(@tokens, at) is some(limit) and @add_trailing(limit) { return limit.end }

  if moments.since(@tokens, at) is some(time_at) {
    @wait(Limit { qualifier: :since, start: at, end: time_at })
    return at + 1
  }

  if qualifiers.read(@tokens, at) is some(Found { value: qualifier, end }) {
    // "Before you write 500 words" doesn't limit the 500.
    is_loose =
      qualifier is :before | :after | :since and not qualifiers.leads_to_value(@tokens, end)
    may_lead_in = qualifier is :since or is_loose
    if may_lead_in
        and (moments.find(@tokens, end) else placing.find_part(@tokens, end)) is some(time_at) {
      @wait(Limit { qualifier, start: at, end: time_at })
    } else if qualifier.is_limit and not is_loose {
      @wait(Limit { qualifier, start: at, end })
    } else {
      @add(:word(qualifier), at, end)
    }

    return end
  }

  // A limit that's waiting doesn't reach over a comma either.
  if @tokens.text(at) == "," or grammar.ends_sentence(@tokens.text(at)) { @release_limit() }
  @passed_over.push(at)
  at + 1
}

// Reads a value, which may go on from the last, as B does in "Section A or B".
fn Reader.value_after(self, last: Found<Value>?, at: Int) -> Found<Value>? {
  if last is some(earlier) and parts.read_next(@tokens, at, earlier) is some(found) { return found }
  if last is some(earlier) and articles.is_rate(@tokens, at, earlier) { return none }
  if last is some(Found { value: :when(:minute_of_day(_)), end })
      and @tokens.skip(end, "(") == at
      and periods.zone(@tokens, at) is some(zone) {
    return Found { value: :verbatim(zone.value), end: zone.end }
  }

  values.read(@tokens, at)
}

fn Reader.add(edit self, fact: Fact, start: Int, end: Int) {
  if fact is :value(value, _) {
    @seen.push(Seen { found: Found { value, end }, mention: @mentions.size })
  }

  @mentions.push(Mention { fact, start, end })
}

// "The end of March" names March too, so a passage may speak of March again.
fn Reader.add_time_within(edit self, at: Int, found: Found<Value>) {
  if found.value is not :placed(_, _) { return }
  (time, start) = placing.time_within(@tokens, at, found.end)
  @mentions.push(Mention { fact: :value(time, none), start, end: found.end })
}

fn Reader.wait(edit self, limit: Limit) {
  @release_limit()
  @waiting = limit
}

// A limit that found no value is a fact by itself.
fn Reader.release_limit(edit self) {
  if @waiting.take() is some(limit) { @add(:word(limit.qualifier), limit.start, limit.end) }
}

// Reads "3 to 5 pages" as at least 3 pages and at most 5, and returns where that ends.
fn Reader.add_range(edit self, at: Int, low: Found<Value>) -> Int? {
  high_at = try quantities.rest_of_range(@tokens, at, low.end)
  high = try @value_after(copy low, high_at)
  if not values.can_span(low.value, high.value) { return none }

  @release_limit()
  start = @tokens.skip(at, "the")
  @add(:value(low.value, :at_least), start, high.end)
  @add_time_within(at, low)
  @add(:value(high.value, :at_most), start, high.end)
  @add_time_within(high_at, high)
  high.end
}

fn Reader.add_value(edit self, at: Int, found: Found<Value>) -> Int {
  Found { value, end } = found
  start = @tokens.skip(at, "the")
  if @waiting is some(limit)
      and (value is :quantity(_) or @tokens.skip(limit.end, "the") == start) {
    year = if limit.qualifier is :since { moments.year(@tokens, found) } else { none }
    @add(:value(year else value, limit.qualifier), limit.start, end)

    // "Before 5pm on Friday" limits the day as well as the time.
    @waiting = moments.rest_of(@tokens, found).map(next => Limit { ..limit, start, end: next })
  } else {
    @add(:value(value, none), start, end)
  }

  @add_time_within(at, found)
  end
}

// Gives this limit to the values that it follows. Returns false if it isn't a limit after all.
fn Reader.add_trailing(edit self, limit: Trailing) -> Bool {
  limited = @limited_by(limit)
  if limited.is_empty() and not limit.is_certain(@tokens) { return false }

  // "Grade B or above" has no value, but mustn't become "or below". A deadline is always a word.
  if limited.is_empty() or limit.qualifier is :deadline {
    @add(:word(limit.qualifier), limit.start, limit.end)
  }

  for Seen { found: Found { value, .. }, mention } in limited {
    Mention { fact, start, .. } = @mentions[mention]
    limited_fact: Fact = :value(value, limit.qualifier)
    if limit.qualifier is :deadline {
      // In "from 3 May or earlier", the last words decide.
      if fact is :value(_, some(:since)) { @mentions[mention].fact = :value(value, none) }
    } else if fact is :value(_, none) or fact == limited_fact {
      @mentions[mention] = Mention { fact: limited_fact, start, end: limit.end }
    } else if limit.is_comparison(@tokens) or limit.is_for_time() {
      @mentions.push(Mention { fact: limited_fact, start, end: limit.end })
    } else {
      return false  // as in "over the 500-word limit"
    }
  }

  true
}

// The values that this limit is for.
fn Reader.limited_by(self, limit: Trailing) -> List<Seen> {
  last = @seen.last() else return []
  fitting = if limit.is_for_time() { @time_before(limit) } else { @quantity_before(limit) }

  // As in "level 5 or above".
  is_next_to_it = last.found.end == limit.follows(@tokens) and limit.is_comparison(@tokens)
  if fitting.is_empty() and is_next_to_it { [last] } else { fitting }
}

// The parts of the time that this limit follows, such as both of "5pm on Friday".
fn Reader.time_before(self, limit: Trailing) -> List<Seen> {
  // The zone in "5pm GMT" is a value too.
  has_zone = @seen is [.., time, zone]
    and (time.found.value, zone.found.value) is (:when(_), :verbatim(_))
    and not moments.is_time(@tokens, zone.found)
    and @mentions[zone.mention].start == time.found.end
  end = if has_zone { @seen.size - 1 } else { @seen.size }

  is_just_after = limit.is_just_after(@tokens, @seen[@seen.size - 1].found.end)
  if not is_just_after or not moments.is_time(@tokens, @seen[end - 1].found) { return [] }

  var start = end - 1
  while start > 0 and moments.rest_of(@tokens, @seen[start - 1].found) is not none { start -= 1 }
  @seen[start..end]
}

// The quantity that this limit follows, if there is one.
fn Reader.quantity_before(self, limit: Trailing) -> List<Seen> {
  last = @seen[@seen.size - 1]
  if not limit.reaches(@tokens, last.found.end) { return [] }

  start = @mentions[last.mention].start
  if @seen is [.., outer, _] and trailing.is_one_name(@tokens, outer.found.end, start) {
    // The last value only describes the one before it in "two 500-word essays or more", and in "10
    // hours a week or more".
    is_in_name =
      outer.is_count() and not last.is_count() and last.found.end < limit.follows(@tokens)
    is_rate = outer.found.value is :quantity(_)
      and @tokens.text(start) is "a" | "an" | "per" | "each" | "every" | "/"
      and last.found.value.is_measure()
      and not trailing.sets_gap(@tokens, limit.end)
    if is_in_name or is_rate { return [outer] }
  }

  if last.found.value is :quantity(_) { [last] } else { [] }
}

// Whether this is a number of things, such as essays, which aren't units that the service knows.
fn Seen.is_count(self) -> Bool {
  @found.value is :quantity(_) and not @found.value.is_measure()
}
