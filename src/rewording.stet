// Decides which differences between a requirement and its passages a lecturer may sign off.
import ./assignment { Passage, Requirement }
import ./text/facts { Fact, Facts, facts_in }

// What sign-offs would accept, by each requirement's position and by each passage's.
pub data Signable { lost: List<Set<Fact>>, made_up: List<Set<Fact>> }

pub fn Signable.new(requirements: [Requirement], passages: [Passage]) -> Signable {
  quotes = requirements.map(
    it => Side(it.quote, positions(passages, passage => passage.covers.has(it.number)))
  )
  texts =
    passages.map(it => Side(it.text, positions(requirements, asked => it.covers.has(asked.number))))
  Signable {
    lost: quotes.map(quote => quote.signable(texts)),
    made_up: texts.map(text => text.signable(quotes)),
  }
}

fn positions<T>(items: [T], is_wanted: fn(T) -> Bool) -> List<Int> {
  List.filled_by(items.size, at => at).filter(at => is_wanted(items[at]))
}

// A quote or a passage. Losing a thing from one and making it up in the other go by the same rules.
// `links` has the positions of its counterparts, which are a quote's passages or a passage's
// quotes.
data Side { facts: Facts, links: List<Int> }

fn Side.new(text: Str, take links: List<Int>) -> Side { Side { facts: facts_in(text), links } }

fn Side.signable(self, others: [Side]) -> Set<Fact> {
  if @links.is_empty() { return Set() }
  Set.of(@facts.keys().filter(fact => {
    is_small_word(fact) and not @links.any(at => others[at].facts.has(fact))
  }))
}

fn is_small_word(fact: Fact) -> Bool {
  fact is :word(:negation | :exception | :condition | :only | :permission | :both)
}
