// Finds difficult terms in a text.
import ./tokens { Tokens }
import ./units

// One spelling for a phrase, whatever its case and spacing, with a space for each hyphen. Known
// words are saved this way.
pub fn key(phrase: Str) -> Text { words_in(phrase).join(" ") }

pub fn words_in(text: Str) -> List<Text> {
  tokens = Tokens(text)
  var words = List<Text>()
  for at in 0..tokens.size() {
    if tokens.text(at) is not "-" | "\n" { words.push(tokens.text(at).trim_suffix("'s")) }
  }

  words
}

// One way to write a term. `breaks` has the places among its letters where it has a space or a
// hyphen.
data Spelling { term: Text, breaks: List<Int>, source: Source }

// Whether it's just as it was listed, or has an ending added, or has had a plural taken off.
type Source = listed | added_to | singular

// The spellings are listed by their letters alone, since a hyphen may be anywhere or nowhere.
pub type Finder {
  spellings: Map<Text, List<Spelling>> = Map(),
  most_words: Int = 0,
  most_bytes: Int = 0,
}

pub fn Finder.new() -> Finder { Finder {} }

// Has the finder report `term` wherever it sees `form`, with any regular ending.
pub fn Finder.add(edit self, term: Str, form: Str) {
  words = words_in(form)
  @most_words = max(@most_words, words.size)

  // Any one of the words may take an ending, as in "peer reviewed" and "conflicts of interest".
  for count in 1..=words.size {
    (head, rest) = (words[..count].join(""), words[count..].join(""))
    for (changed, source) in variants(head, is_last: count == words.size) {
      breaks = List.filled_by(words.size - 1, at => {
        words[..=at].sum(word => word.size)
          + if at + 1 < count { 0 } else { changed.size - head.size }
      })

      letters = changed + rest
      @most_bytes = max(@most_bytes, letters.size)
      @spellings.get_or_insert(letters, []).push_unique(Spelling { term, breaks, source })
    }
  }
}

// Some words from a text. `spaces` has those of its `breaks` that aren't hyphens.
data Phrase { letters: Text = "", breaks: List<Int> = [], spaces: List<Int> = [] }

// The terms that `text` uses, in order. A term inside a longer one counts too.
pub fn Finder.terms_in(self, text: Str) -> List<Text> {
  pieces = pieces_in(text)
  var found = Set<Text>(), seen = Set<(Text, List<Int>)>()
  for start in 0..pieces.size {
    var phrase = Phrase {}
    for piece in pieces[start..] {
      phrase.add(piece)
      if phrase.spaces.size >= @most_words or phrase.letters.size > @most_bytes { break }
      candidates = @spellings.get(phrase.letters) else continue
      exact = phrase.exact_matches(candidates)
      found.extend(exact.map(it => it.term))

      // Other matches don't depend on its hyphens, so those needn't be looked for again.
      // allow(repeated-copy): a phrase has at most five spaces.
      if exact.is_empty() and seen.add((phrase.letters, phrase.spaces)) {
        found.extend(candidates.filter(it => phrase.may_be(it)).map(it => it.term))
      }
    }
  }

  found.into_list()
}

fn Phrase.add(edit self, piece: Piece) {
  if not @letters.is_empty() {
    @breaks.push(@letters.size)
    if not piece.is_attached { @spaces.push(@letters.size) }
  }

  @letters.add(piece.text)
}

// If "co-author" and "coauthor" are both listed, each stands only for itself, or neither could be
// explained first. Nor does "mean" stand for "means", if it's listed itself.
fn Phrase.exact_matches(self, candidates: [Spelling]) -> List<Spelling> {
  exact = candidates.filter(it => it.breaks == @breaks)
  is_listed = exact.any(it => it.source is :listed)
  exact.filter(it => not (is_listed and it.source is :singular))
}

// A hyphen may be anywhere, but "a typical" isn't "atypical".
fn Phrase.may_be(self, spelling: Spelling) -> Bool { @spaces.all(it => spelling.breaks.has(it)) }

// A word, or one part of a word that has hyphens.
data Piece { text: Text, is_attached: Bool }

fn pieces_in(text: Str) -> List<Piece> {
  tokens = Tokens(text)
  var pieces = List<Piece>(), has_hyphen = false
  for at in 0..tokens.size() {
    match tokens.text(at) {
      "-" => has_hyphen = tokens.is_joined(at) and (has_hyphen or tokens.text(at - 1) != "-")
      "\n" => {}
      else => {
        pieces.push(Piece { text: tokens.text(at).trim_suffix("'s"), is_attached: has_hyphen })
        has_hyphen = false
      }
    }
  }

  pieces
}

// Each is an ending, and what may replace it.
const endings: List<(Text, Text)> = [
  ("", ""),
  ("", "s"),
  ("", "es"),
  ("", "ed"),
  ("", "ing"),
  ("e", "ed"),
  ("e", "ing"),
  ("ie", "ying"),
  ("c", "cked"),
  ("c", "cking"),
  ("y", "ies"),
  ("y", "ied"),
  ("sis", "ses"),
  ("on", "a"),
  ("um", "a"),
  ("ix", "ices"),
  ("ex", "ices"),
  ("us", "i"),
  ("a", "ae"),
]

// Each is a plural's ending, and the singular's. These are the ones that `units.singular` lacks.
const other_plurals: List<(Text, Text)> = [
  ("ies", "ie"),
  ("ches", "che"),
  ("ses", "s"),
  ("zzes", "z"),
  ("oes", "o"),
  ("is", "i"),
  ("us", "u"),
  ("ses", "sis"),
  ("ia", "ion"),
  ("mena", "menon"),
  ("a", "um"),
  ("ices", "ix"),
  ("ices", "ex"),
  ("i", "us"),
  ("ae", "a"),
]

// Most of these aren't words, which does no harm. But a very short word, such as R or TH, would
// become "red" or "thing", so that only gets a plural, and only if it ends its term.
fn variants(phrase: Str, is_last: Bool) -> List<(Text, Source)> {
  if phrase.size < 3 {
    return if is_last { [(phrase, :listed), ("{phrase}s", :added_to)] } else { [] }
  }

  added = with_endings(phrase)
  singulars = (units.singular(phrase).map(one => with_endings(one)) else [])
    + replaced(phrase, other_plurals).filter(one => one.size >= 3)
  added.map(it => (it, if it == phrase { Source.listed } else { Source.added_to }))
    + singulars.filter(it => not added.has(it)).map(it => (it, Source.singular))
}

fn with_endings(stem: Str) -> List<Text> { replaced(stem, endings) + doubled(stem) }

fn replaced(word: Str, changes: [(Text, Text)]) -> List<Text> {
  changes.filter_map(((ending, other)) => "{try word.strip_suffix(ending)}{other}")
}

const vowels = ascii_set("aeiou")
const doubling = ascii_set("bdfgklmnprstvz")

// As in formatted, modelling and quizzes.
fn doubled(stem: Str) -> List<Text> {
  [.., vowel, last] = stem.bytes else return []
  if not vowels.has(vowel) or not doubling.has(last) { return [] }
  suffixes: List<Str> = if last is 's' | 'z' { ["ed", "ing", "es"] } else { ["ed", "ing"] }
  suffixes.map(suffix => "{stem}{Char(last)}{suffix}")
}
