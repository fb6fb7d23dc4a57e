// Decides which differences between a requirement and its passages a lecturer may sign off.
import ./assignment { Passage, Requirement }
import ./text/bounds
import ./text/counts
import ./text/facts { Fact, Facts, Reading, facts_in, has_value, values_in }
import ./text/qualifiers { Qualifier }
import ./text/values { Value }

// What sign-offs would accept, by each requirement's position and by each passage's.
pub data Signable { lost: List<Set<Fact>>, made_up: List<Set<Fact>> }

// The most that a sign-off may let go: a small word, a value's limit, or a bare number that's said
// with a unit.
pub spec fn may_be_lost(fact: Fact, requirement: Requirement, passages: [Passage]) -> Bool {
  opaque
  any passage in passages {
    passage.covers.has(requirement.number)
      and (is_echoed(fact, facts_in(passage.text))
        or any said: Fact { adds_unit(passage.text, said, fact) })
  }
}

pub spec fn may_be_made_up(fact: Fact, passage: Passage, requirements: [Requirement]) -> Bool {
  opaque
  any requirement in requirements {
    passage.covers.has(requirement.number)
      and (is_echoed(fact, facts_in(requirement.quote))
        or any asked, _ in facts_in(requirement.quote) { adds_unit(passage.text, fact, asked) })
  }
}

spec fn is_echoed(fact: Fact, others: Facts) -> Bool {
  match fact {
    :word(word) =>
      word is :negation | :exception | :condition | :only | :permission | :both | :before | :after
    :value(value, _) => has_value(others, value)
  }
}

// Whether `text` has `said`, which is the number `asked` with a unit.
spec fn adds_unit(text: Str, said: Fact, asked: Fact) -> Bool {
  opaque
  counts.without_units(Reading(text)).get(said) == asked and counts.is_with_unit(said, asked)
}

pub fn Signable.new(requirements: [Requirement], passages: [Passage]) -> Signable {
  claim result.lost.size == requirements.size and result.made_up.size == passages.size
  claim every at, requirement in requirements {
    every fact in result.lost[at] { may_be_lost(fact, requirement, passages) }
  }

  claim every at, passage in passages {
    every fact in result.made_up[at] { may_be_made_up(fact, passage, requirements) }
  }

  quotes = requirements.map(it => Side(it.quote, passages_for(it, passages)))
  texts = passages.map(it => Side(it.text, requirements_for(it, requirements)))

  signable = signable_in(quotes, texts)
  prove every at, it in requirements {
    every fact in signable.lost[at] { may_be_lost(fact, it, passages) }
  } by {
    loss_is_bounded(fact, it, passages, quotes[at], texts)
  }

  prove every at, it in passages {
    every fact in signable.made_up[at] { may_be_made_up(fact, it, requirements) }
  } by {
    gain_is_bounded(fact, it, requirements, texts[at], quotes)
  }

  signable
}

proof fn loss_is_bounded(
  fact: Fact,
  requirement: Requirement,
  passages: [Passage],
  quote: Side,
  texts: [Side],
) {
  require texts.size == passages.size, every at, it in passages { texts[at].is_of(it.text) }
  require every at in quote.links {
    0 <= at < passages.size and passages[at].covers.has(requirement.number)
  }

  require quote.has_echo(fact, texts) or quote.is_counted(fact, texts)
  claim may_be_lost(fact, requirement, passages)
}

proof fn gain_is_bounded(
  fact: Fact,
  passage: Passage,
  requirements: [Requirement],
  text: Side,
  quotes: [Side],
) {
  require quotes.size == requirements.size,
    every at, it in requirements { quotes[at].is_of(it.quote) }
  require text.is_of(passage.text)
  require every at in text.links {
    0 <= at < requirements.size and passage.covers.has(requirements[at].number)
  }

  require text.has_echo(fact, quotes) or text.counts(fact, quotes)
  claim may_be_made_up(fact, passage, requirements)
}

fn passages_for(requirement: Requirement, passages: [Passage]) -> List<Int> {
  claim every at in result {
    0 <= at < passages.size and passages[at].covers.has(requirement.number)
  }

  List.filled_by(passages.size, at => at).filter(at => passages[at].covers.has(requirement.number))
}

fn requirements_for(passage: Passage, requirements: [Requirement]) -> List<Int> {
  claim every at in result {
    0 <= at < requirements.size and passage.covers.has(requirements[at].number)
  }

  List
    .filled_by(requirements.size, at => at)
    .filter(at => passage.covers.has(requirements[at].number))
}

fn signable_in(quotes: [Side], texts: [Side]) -> Signable {
  claim result.lost.size == quotes.size and result.made_up.size == texts.size
  claim every at, quote in quotes {
    every fact in result.lost[at] { quote.has_echo(fact, texts) or quote.is_counted(fact, texts) }
  }

  claim every at, text in texts {
    every fact in result.made_up[at] { text.has_echo(fact, quotes) or text.counts(fact, quotes) }
  }

  (losses, gains) = (quotes.map(it => Change(it, texts)), texts.map(it => Change(it, quotes)))
  counted = List.filled_by(quotes.size, at => quotes[at].counted(losses[at], texts, losses, gains))

  Signable {
    lost: List.filled_by(quotes.size, at => {
      quotes[at].signable(losses[at], texts, gains).union(counted[at])
    }),
    made_up: List.filled_by(texts.size, at => {
      texts[at].signable(gains[at], quotes, losses).union(texts[at].counting(quotes, counted))
    }),
  }
}

// A quote or a passage. Losing a thing from one and making it up in the other go by the same rules.
type Side {
  facts: Facts,
  values: Set<Value>,
  bare_numbers: Set<Fact>,
  without_units: Map<Fact, Fact>,
  meanings: Map<Fact, Set<Fact>>,
  meant: Set<Fact>,  // all that the facts stand for
  links: List<Int>,  // the positions of a quote's passages, or of a passage's quotes
}
  claim every value: Value { @values.has(value) == has_value(@facts, value) }

spec fn Side.is_of(self, text: Str) -> Bool {
  identical(@facts, facts_in(text))
    and every said, asked in @without_units { adds_unit(text, said, asked) }
}

spec fn Side.has_echo(self, fact: Fact, others: [Side]) -> Bool {
  any at in @links {
    others.get(at) is some(other) and is_echoed(fact, other.facts)
  }
}

spec fn Side.has_number(self, number: Fact) -> Bool {
  any _, bare in @without_units { bare == number }
}

spec fn Side.is_counted(self, number: Fact, texts: [Side]) -> Bool {
  any at in @links { texts.get(at) is some(text) and text.has_number(number) }
}

spec fn Side.counts(self, fact: Fact, quotes: [Side]) -> Bool {
  @without_units.get(fact) is some(number)
    and any at in @links { quotes.get(at) is some(quote) and quote.facts.has(number) }
}

fn Side.new(text: Str, take links: List<Int>) -> Side {
  claim result.is_of(text) and result.links == links

  reading = Reading(text)
  (facts, meanings) = (reading.facts(), bounds.meanings(reading))
  Side {
    values: values_in(facts),
    bare_numbers: counts.bare_numbers(reading),
    without_units: counts.without_units(reading),
    meant: Set.of(meanings.values().flat_map(it => it.keys())),
    facts,
    meanings,
    links,
  }
}

// Whether this is a value that none of the linked sides has, with any limit.
fn Side.is_alone_in(self, fact: Fact, others: [Side]) -> Bool {
  fact is :value(value, _) and not @links.any(at => others[at].values.has(value))
}

// What a side has, and none of those that it's linked to has.
data Change {
  facts: Facts,
  limits: Map<Value, List<Qualifier>>,
  bare_numbers: Map<Fact, Int>,       // how often each is said
  quantities: Map<Fact, List<Fact>>,  // each mention of one, by what it is without its unit
}

spec fn Change.is_of(self, side: Side) -> Bool {
  every number, _ in @quantities { side.has_number(number) }
}

fn Change.new(side: Side, others: [Side]) -> Change {
  claim result.is_of(side)

  var limits = Map<Value, List<Qualifier>>()
  for fact in side.meant {
    if fact is :value(value, some(limit)) and not side.links.any(at => others[at].meant.has(fact)) {
      limits.get_or_insert(value, []).push(limit)
    }
  }

  facts = side.facts.filter((fact, _) => not side.links.any(at => others[at].facts.has(fact)))
  var bare_numbers = Map<Fact, Int>(), quantities = Map<Fact, List<Fact>>()
  for fact, usage in facts {
    if not side.is_alone_in(fact, others) { continue }
    if side.bare_numbers.has(fact) { bare_numbers[fact] = usage.times }
    if side.without_units.get(fact) is some(number) {
      quantities.get_or_insert(number, []).grow_by(usage.times, fact)
    }
  }

  Change { facts, limits, bare_numbers, quantities }
}

// The small words and the changes of limit. `own` is this side's change, and `theirs` has one for
// each of the others.
fn Side.signable(self, own: Change, others: [Side], theirs: [Change]) -> Set<Fact> {
  require every at in @links { 0 <= at < others.size }
  claim every fact in result { @has_echo(fact, others) }

  if @links.is_empty() { return Set() }
  Set.of(own.facts.keys().filter(fact => {
    is_candidate = if fact is :word(word) { is_small(word) } else { not @is_alone_in(fact, others) }
    is_candidate and (@meanings.get(fact) else panic("each fact has a meaning")).all(meant => {
      if meant is :value(value, limit) {
        @is_fair_limit(value, limit, own, others, theirs)
      } else {
        true
      }
    })
  }))
}

fn is_small(word: Qualifier) -> Bool {
  word is :negation | :exception | :condition | :only | :permission | :both | :before | :after
}

// Whether the others have this value, and differ only by a limit that's dropped or added, or that's
// turned around along with a "not".
fn Side.is_fair_limit(
  self,
  value: Value,
  limit: Qualifier?,
  own: Change,
  others: [Side],
  theirs: [Change],
) -> Bool {
  rivals = @links.filter(at => theirs[at].limits.has(value))
  own_limit = limit else return not rivals.is_empty()
  if rivals.is_empty() {
    return @links.any(at => others[at].meant.has(:value(copy value, none)))
  }

  rivals.all(at => {
    (own.facts.has(:word(:negation)) or theirs[at].facts.has(:word(:negation)))
      and theirs[at].limits.get(value)?.all(it => are_opposite(own_limit, it)) == true
  })
}

table are_opposite(one: Qualifier, other: Qualifier) -> Bool {
  :at_most   | :more_than => true
  :more_than | :at_most   => true
  :at_least  | :less_than => true
  :less_than | :at_least  => true
  :deadline  | :after     => true
  :after     | :deadline  => true
  :since     | :before    => true
  :before    | :since     => true
  _          | _          => false
}

// The bare numbers of this quote for which its passages add what they count. It has to be one for
// one, or else "4 people" could hide the loss of another four, or bring "4 pages" in with it.
fn Side.counted(self, own: Change, texts: [Side], losses: [Change], gains: [Change]) -> Set<Fact> {
  claim every number in result { @facts.has(number) }
  claim if gains.size == texts.size and every at, text in texts { gains[at].is_of(text) } {
    every number in result { @is_counted(number, texts) }
  }

  Set.of(@facts.keys().filter(number => {
    if not own.bare_numbers.has(number) { return false }
    adders = @links.filter(at => gains[at].quantities.has(number))
    added = adders.flat_map(at => gains[at].quantities.get(number) else [])
    askers = Set.of(adders.flat_map(at => texts[at].links)).keys()
    times_lost = askers.sum(at => losses[at].bare_numbers.get(number) else 0)
    not adders.is_empty() and Set.of(added).size <= times_lost <= added.size
  }))
}

// The quantities of this passage that stand for those numbers.
fn Side.counting(self, quotes: [Side], counted: [Set<Fact>]) -> Set<Fact> {
  claim if counted.size == quotes.size and every at, quote in quotes {
    every it in counted[at] { quote.facts.has(it) }
  } {
    every fact in result { @counts(fact, quotes) }
  }

  Set.of(
    @without_units
      .filter((fact, number) => {
        @links.any(at => counted[at].has(number)) and @is_alone_in(fact, quotes)
      })
      .keys()
  )
}
