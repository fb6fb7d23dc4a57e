// Finds difficult terms in a text.
import ./tokens { Tokens }
import ./units

// One spelling for a phrase, whatever its case, spacing and hyphens.
pub fn key(phrase: Str) -> Text { words_in(phrase).join(" ") }

pub fn words_in(text: Str) -> List<Text> {
  tokens = Tokens(text)
  var words = List<Text>()
  for at in 0..tokens.size() {
    if tokens.text(at) is not "-" | "\n" { words.push(tokens.text(at).trim_suffix("'s")) }
  }

  words
}

// Has the terms that each key may stand for.
pub type Finder { terms: Map<Text, List<Text>> = Map(), longest: Int = 0 }

pub fn Finder.new() -> Finder { Finder {} }

// Has the finder report `term` wherever it sees `form`, with any regular ending.
pub fn Finder.add(edit self, term: Str, form: Str) {
  @longest = max(@longest, words_in(form).size)
  for spelling in spellings(key(form)) { @terms.get_or_insert(spelling, []).push_unique(term) }
}

// The terms that `text` uses, in order. A term inside a longer one counts too.
pub fn Finder.terms_in(self, text: Str) -> List<Text> {
  words = words_in(text)
  var found = Set<Text>(), seen = Set<Text>()
  for start in 0..words.size {
    var phrase = ""
    for word in words[start..].first_items(@longest) {
      phrase.add(word)
      if @terms.get(phrase) is some(terms) and seen.add(phrase) { found.extend(terms) }
      phrase.push(' ')
    }
  }

  found.into_list()
}

// Each is an ending, and what may replace it.
const endings: List<(Text, Text)> = [
  ("", ""),
  ("", "s"),
  ("", "es"),
  ("", "ed"),
  ("", "ing"),
  ("e", "ed"),
  ("e", "ing"),
  ("y", "ies"),
  ("y", "ied"),
  ("sis", "ses"),
  ("on", "a"),
  ("um", "a"),
  ("ix", "ices"),
  ("ex", "ices"),
]

// Most of these aren't words, which does no harm. But a very short term, such as R or TH, would
// become "red" or "thing", so that only gets a plural.
fn spellings(phrase: Str) -> List<Text> {
  if phrase.size < 3 { return [phrase, "{phrase}s"] }

  stems: List<Text> = [phrase, units.singular(phrase) else phrase]
  stems.flat_map(
    stem => endings.filter_map(((ending, other)) => "{try stem.strip_suffix(ending)}{other}")
  )
}
