// What a requirement may quote: the original's text or its title, but never a run from one into
// the other. Only this file tells the two apart.
import ./assignment { Original }
import ./text/facts { Fact, facts_in }
import ./text/quotes { Quotable }

// Both are read once, however many quotes are then looked for.
pub data Sources { text: Quotable, title: Quotable }

pub fn Sources.new(original: Original) -> Sources {
  Sources { text: Quotable(original.text), title: Quotable(original.title) }
}

pub fn Sources.has(self, quote: Str) -> Bool { @text.has(quote) or @title.has(quote) }

// The facts that no requirement quotes, each with its first such wording. Those of the title are
// left out if the `edition_title` says them as often.
pub fn unquoted(original: Original, edition_title: Str) -> Map<Fact, Text> {
  (sources, marked) = (Sources(original), quotes_of(original))
  kept = facts_in(edition_title)
  dropped = facts_in(original.title).filter((fact, it) => (kept.get(fact)?.times else 0) < it.times)
  var found = sources.title.facts_outside(marked).filter((fact, _) => dropped.has(fact))
  for fact, words in sources.text.facts_outside(marked) { _ = found.get_or_insert(fact, words) }
  found
}

// All that an explanation may draw on: the text, and the requirements that quote the title. The
// text counts whole, so it isn't read here.
pub fn stated(original: Original) -> Text {
  from_title = Quotable(original.title).among(quotes_of(original))
  original.text + from_title.map(it => "\n\n{it}").join("")
}

fn quotes_of(original: Original) -> List<Text> { original.requirements.map(it => it.quote) }
