// Decides which differences between a requirement and its passages a lecturer may sign off.
import ./assignment { Passage, Requirement }
import ./text/bounds
import ./text/counts
import ./text/facts { Fact, Facts, Reading, values_in }
import ./text/qualifiers { Qualifier }
import ./text/values { Value }

// What sign-offs would accept, by each requirement's position and by each passage's.
pub data Signable { lost: List<Set<Fact>>, made_up: List<Set<Fact>> }

pub fn Signable.new(requirements: [Requirement], passages: [Passage]) -> Signable {
  quotes = requirements.map(it => {
    Side(it.quote, positions(passages, passage => passage.covers.has(it.number)))
  })

  texts = passages.map(it => {
    Side(it.text, positions(requirements, requirement => it.covers.has(requirement.number)))
  })

  (losses, gains) = (quotes.map(it => Change(it, texts)), texts.map(it => Change(it, quotes)))
  counted = List.filled_by(quotes.size, at => quotes[at].counted(losses[at], texts, losses, gains))
  Signable {
    lost: List.filled_by(quotes.size, at => {
      quotes[at].signable(losses[at], texts, gains).union(counted[at])
    }),
    made_up: List.filled_by(texts.size, at => {
      texts[at].signable(gains[at], quotes, losses).union(texts[at].counting(gains[at], counted))
    }),
  }
}

fn positions<T>(items: [T], is_wanted: fn(T) -> Bool) -> List<Int> {
  List.filled_by(items.size, at => at).filter(at => is_wanted(items[at]))
}

// A quote or a passage. Losing a thing from one and making it up in the other go by the same rules.
data Side {
  facts: Facts,
  values: Set<Value>,
  bare_numbers: Set<Fact>,
  without_units: Map<Fact, Fact>,
  meanings: Map<Fact, Set<Fact>>,
  meant: Set<Fact>,  // all that the facts stand for
  links: List<Int>,  // the positions of a quote's passages, or of a passage's quotes
}

fn Side.new(text: Str, take links: List<Int>) -> Side {
  reading = Reading(text)
  (facts, meanings) = (reading.facts(), bounds.meanings(reading))
  Side {
    values: values_in(facts),
    bare_numbers: counts.bare_numbers(reading),
    without_units: counts.without_units(reading),
    meant: Set.of(meanings.values().flat_map(it => it.keys())),
    facts,
    meanings,
    links,
  }
}

// Whether this is a value that none of the linked sides has, with any limit.
fn Side.is_alone_in(self, fact: Fact, others: [Side]) -> Bool {
  fact is :value(value, _) and not @links.any(at => others[at].values.has(value))
}

// What a side has, and none of those that it's linked to has.
data Change {
  facts: Facts,
  limits: Map<Value, List<Qualifier>>,
  bare_numbers: Map<Fact, Int>,       // how often each is said
  quantities: Map<Fact, List<Fact>>,  // each mention of one, by what it is without its unit
}

fn Change.new(side: Side, others: [Side]) -> Change {
  var limits = Map<Value, List<Qualifier>>()
  for fact in side.meant {
    if fact is :value(value, some(limit)) and not side.links.any(at => others[at].meant.has(fact)) {
      limits.get_or_insert(value, []).push(limit)
    }
  }

  facts = side.facts.filter((fact, _) => not side.links.any(at => others[at].facts.has(fact)))
  var bare_numbers = Map<Fact, Int>(), quantities = Map<Fact, List<Fact>>()
  for fact, usage in facts {
    if not side.is_alone_in(fact, others) { continue }
    if side.bare_numbers.has(fact) { bare_numbers[fact] = usage.times }
    if side.without_units.get(fact) is some(number) {
      quantities.get_or_insert(number, []).grow_by(usage.times, fact)
    }
  }

  Change { facts, limits, bare_numbers, quantities }
}

// The small words and the changes of limit. `own` is this side's change, and `theirs` has one for
// each of the others.
fn Side.signable(self, own: Change, others: [Side], theirs: [Change]) -> Set<Fact> {
  if @links.is_empty() { return Set() }
  Set.of(own.facts.keys().filter(fact => {
    (@meanings.get(fact) else panic("each fact has a meaning")).all(meant => match meant {
      :word(word) => is_small(word)
      :value(value, limit) => @is_fair_limit(value, limit, own, others, theirs)
    })
  }))
}

fn is_small(word: Qualifier) -> Bool {
  word is :negation | :exception | :condition | :only | :permission | :both | :before | :after
}

// Whether the others have this value, and differ only by a limit that's dropped or added, or that's
// turned around along with a "not".
fn Side.is_fair_limit(
  self,
  value: Value,
  limit: Qualifier?,
  own: Change,
  others: [Side],
  theirs: [Change],
) -> Bool {
  rivals = @links.filter(at => theirs[at].limits.has(value))
  own_limit = limit else return not rivals.is_empty()
  if rivals.is_empty() {
    return @links.any(at => others[at].meant.has(:value(value, none)))
  }

  rivals.all(at => {
    (own.facts.has(:word(:negation)) or theirs[at].facts.has(:word(:negation)))
      and theirs[at].limits.get(value)?.all(it => are_opposite(own_limit, it)) == true
  })
}

table are_opposite(one: Qualifier, other: Qualifier) -> Bool {
  :at_most   | :more_than => true
  :more_than | :at_most   => true
  :at_least  | :less_than => true
  :less_than | :at_least  => true
  :deadline  | :after     => true
  :after     | :deadline  => true
  :since     | :before    => true
  :before    | :since     => true
  _          | _          => false
}

// The bare numbers of this quote for which its passages add what they count. It has to be one for
// one, or else "4 people" could hide the loss of another four, or bring "4 pages" in with it.
fn Side.counted(self, own: Change, texts: [Side], losses: [Change], gains: [Change]) -> Set<Fact> {
  Set.of(own.bare_numbers.keys().filter(number => {
    adders = @links.filter(at => gains[at].quantities.has(number))
    added = adders.flat_map(at => gains[at].quantities.get(number) else [])
    askers = Set.of(adders.flat_map(at => texts[at].links)).keys()
    times_lost = askers.sum(at => losses[at].bare_numbers.get(number) else 0)
    not adders.is_empty() and Set.of(added).size <= times_lost <= added.size
  }))
}

// The quantities of this passage that stand for those numbers.
fn Side.counting(self, own: Change, counted: [Set<Fact>]) -> Set<Fact> {
  var found = Set<Fact>()
  for number, added in own.quantities {
    if @links.any(at => counted[at].has(number)) { found.extend(added) }
  }

  found
}
