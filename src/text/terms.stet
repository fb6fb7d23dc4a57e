// Finds difficult terms in a text.
import unicode
import ./grammar
import ./tokens { Tokens }

// One spelling for a phrase, whatever its case and spacing, with a space for each hyphen. Known
// words are saved this way.
pub fn key(phrase: Str) -> Text { words_in(phrase).join(" ") }

pub fn words_in(text: Str) -> List<Text> {
  tokens = Tokens(text)
  var words = List<Text>()
  for at in 0..tokens.size() {
    if tokens.text(at) is not "-" | "\n" { words.push(tokens.text(at).trim_suffix("'s")) }
  }

  words
}

// One way to write a term. `breaks` has the places among its letters where it has a space or a
// hyphen. A short spelling leaves out its accents, its final full stop or one of its two parts.
data Spelling { term: Text, breaks: List<Int>, source: Source, is_short: Bool }

// Whether it's just as it was listed, or has an ending added, or has had a plural taken off.
type Source = listed | added_to | singular

// The spellings are listed by their letters alone, since a hyphen or an accent may be anywhere or
// nowhere. `exact` has those that aren't short again, by their accented letters and their breaks.
// `divisible` has the term for each form that has parts, by its key.
pub type Finder {
  spellings: Map<Text, List<Spelling>> = Map(),
  exact: Map<(Text, List<Int>), List<Spelling>> = Map(),
  divisible: Map<Text, Text> = Map(),
  most_words: Int = 0,
  most_bytes: Int = 0,
}

pub fn Finder.new() -> Finder { Finder {} }

// Has the finder report `term` wherever it sees `form`, with any regular ending.
pub fn Finder.add(edit self, term: Str, form: Str) {
  words = words_in(form)
  @most_words = max(@most_words, words.size)
  @add_spellings(term, words, is_short: false)

  parts = parts_of(form)
  if not parts.is_empty() { @divisible[key(form)] = term }
  for part in [words] + parts {
    plain = part.map(word => without_accents(word))
    if plain != words { @add_spellings(term, plain, is_short: true) }
  }
}

fn Finder.add_spellings(edit self, term: Str, words: [Text], is_short: Bool) {
  plain = words.map(word => without_accents(word))

  // Any one of the words may take an ending, as in "peer reviewed" and "conflicts of interest".
  for count in 1..=words.size {
    (head, rest) = (words[..count].join(""), words[count..].join(""))
    (plain_head, plain_rest) = (plain[..count].join(""), plain[count..].join(""))
    for (changed, source) in variants(head, is_last: count == words.size) {
      breaks = List.filled_by(words.size - 1, at => {
        plain[..=at].sum(word => word.size)
          + if at + 1 < count { 0 } else { changed.size - head.size }
      })

      // An ending has no accents, so the plain letters change in the same way.
      var kept = min(head.size, changed.size)
      while head.bytes[..kept] != changed.bytes[..kept] { kept -= 1 }
      letters = "{plain_head[..plain_head.size - (head.size - kept)]}{changed[kept..]}{plain_rest}"
      @most_bytes = max(@most_bytes, letters.size)
      spelling = Spelling { term, breaks, source, is_short }
      if not is_short {
        @exact.get_or_insert((changed + rest, breaks), []).push_unique(spelling)
      }

      edit alike = @spellings.get_or_insert(letters, [])
      if alike.last() != spelling { alike.push(spelling) }
    }
  }
}

// The words of each part that stands for this form: all but its final full stop, and what's before
// and inside its final brackets, if a space comes between.
fn parts_of(form: Str) -> List<List<Text>> {
  tokens = Tokens(form.trim())
  (whole, last) = (words_in(form), without_stop(tokens, tokens.size()) - 1)
  var spans: List<(Int, Int)> = [(0, tokens.size())]
  opening = if tokens.text(last) == "]" { "[" } else { "(" }
  if tokens.text(last) is ")" | "]" {
    for at in reverse 1..last {
      if tokens.text(at) != opening { continue }
      if not tokens.is_joined(at) { spans += [(0, at), (at + 1, last)] }
      break
    }
  }

  spans
    .map(((start, end)) => (start, without_stop(tokens, end)))
    .filter(((start, end)) => has_word(tokens, start, end))
    .map(((start, end)) => words_in(tokens.written(start, end)))
    .filter(words => words != whole)
}

fn without_stop(tokens: Tokens, end: Int) -> Int {
  if tokens.text(end - 1) == "." { end - 1 } else { end }
}

fn has_word(tokens: Tokens, start: Int, end: Int) -> Bool {
  for at in start..end {
    if tokens.kind(at) is some(:word | :figures) { return true }
  }

  false
}

fn without_accents(text: Str) -> Text {
  if text.is_ascii() { return text }

  // Only a letter has accents, so the stroke in ≠ stays.
  var plain = "", follows_letter = false
  for c in unicode.nfd(text).chars {
    if follows_letter and c is '\u{300}'..='\u{36f}' { continue }
    follows_letter = unicode.is_letter(c)
    plain.push_char(match c {
      'ø' => 'o'
      'ł' => 'l'
      'đ' => 'd'
      else => c
    })
  }

  plain
}

// Some words from a text. `spaces` has those of its `breaks` that aren't hyphens.
data Phrase {
  letters: Text = "",
  accented: Text = "",
  breaks: List<Int> = [],
  spaces: List<Int> = [],
}

// The terms that `text` uses, in order. A term inside a longer one counts too.
pub fn Finder.terms_in(self, text: Str) -> List<Text> {
  pieces = pieces_in(text)
  wholes = @wholes_in(pieces)
  var found = Set<Text>(), seen = Set<(Text, List<Int>, Bool)>()
  for start in 0..pieces.size {
    var phrase = Phrase {}
    for end in start + 1..=pieces.size {
      phrase.add(pieces[end - 1])
      if phrase.spaces.size >= @most_words or phrase.letters.size > @most_bytes { break }
      candidates = @spellings.get(phrase.letters) else continue

      // If "et al." is listed, it isn't "et al" as well, unless its stop may end a sentence.
      whole = wholes[start]
      if whole?.start == start and whole?.end == end + 1 and pieces[end].is_inner_stop { continue }

      exact = @exact_matches(phrase)
      found.extend(exact.map(it => it.term))
      if exact.any(it => it.source is :listed) { continue }

      // In "mean (statistics)", neither part stands for "mode (statistics)".
      if whole is some(outer) and end <= outer.end and candidates.any(it => it.term == outer.term) {
        continue
      }

      // Other matches don't depend on its hyphens or accents, so those needn't be looked for again.
      // allow(repeated-copy): a phrase has at most five spaces.
      if seen.add((phrase.letters, phrase.spaces, exact.is_empty())) {
        for it in candidates {
          if phrase.may_be(it) and (exact.is_empty() or it.is_bare()) { found.add(it.term) }
        }
      }
    }
  }

  found.into_list()
}

// Whether this is a short spelling with no ending. So "GPS" finds "positioning (GPS)", even if it's
// also the plural of a listed "GP".
fn Spelling.is_bare(self) -> Bool { @is_short and @source is :listed }

// A form that has parts, and the pieces of a text in which it stands just as it was listed.
data Whole { term: Str, start: Int, end: Int }

// For each piece, the longest such form that it's in.
fn Finder.wholes_in(self, pieces: [Piece]) -> List<Whole?> {
  var wholes = List<Whole?>.filled(pieces.size, none)
  for last, piece in pieces {
    if @divisible.is_empty() or piece.accented is not "." | ")" | "]" { continue }
    for start in max(last + 1 - @most_words, 0)..last {
      term = @divisible.get(pieces[start..=last].map(it => it.accented).join(" ")) else continue
      for at in start..=last { wholes[at] = Whole { term, start, end: last + 1 } }
      break
    }
  }

  wholes
}

fn Phrase.add(edit self, piece: Piece) {
  if not @letters.is_empty() {
    @breaks.push(@letters.size)
    if not piece.is_attached { @spaces.push(@letters.size) }
  }

  @letters.add(piece.letters)
  @accented.add(piece.accented)
}

// If "co-author" and "coauthor" are both listed, each stands only for itself, or neither could be
// explained first. So it is with "résumé" and "resume". Nor does "mean" stand for "means", if it's
// listed itself.
fn Finder.exact_matches(self, phrase: Phrase) -> List<Spelling> {
  exact = @exact.get((phrase.accented, phrase.breaks)) else return []
  is_listed = exact.any(it => it.source is :listed)
  exact.filter(it => not (is_listed and it.source is :singular))
}

// A hyphen may be anywhere, but "a typical" isn't "atypical".
fn Phrase.may_be(self, spelling: Spelling) -> Bool { @spaces.all(it => spelling.breaks.has(it)) }

// A word, a sign, or one part of a word that has hyphens. An inner stop is a full stop after which
// the sentence plainly goes on.
data Piece { letters: Text, accented: Text, is_attached: Bool, is_inner_stop: Bool }

fn pieces_in(text: Str) -> List<Piece> {
  tokens = Tokens(text)
  var pieces = List<Piece>(), has_hyphen = false
  for at in 0..tokens.size() {
    match tokens.text(at) {
      "-" => has_hyphen = tokens.is_joined(at) and (has_hyphen or tokens.text(at - 1) != "-")
      "\n" => {}
      else => {
        accented = tokens.text(at).trim_suffix("'s")
        pieces.push(Piece {
          letters: without_accents(accented),
          accented,
          is_attached: has_hyphen,
          is_inner_stop: accented == "." and goes_on(tokens, at + 1),
        })

        has_hyphen = false
      }
    }
  }

  pieces
}

fn goes_on(tokens: Tokens, at: Int) -> Bool {
  kind = tokens.kind(at) else return false
  match kind {
    :word => tokens.written(at, at + 1).chars.first() is some(first) and unicode.is_lower(first)
    :figures => true
    :symbol => tokens.text(at) is "," | ":" | ";" | "("
  }
}

// Each is an ending, and what may replace it.
const endings: List<(Text, Text)> = [
  ("", ""),
  ("", "s"),
  ("", "es"),
  ("", "ed"),
  ("", "ing"),
  ("e", "ed"),
  ("e", "ing"),
  ("ie", "ying"),
  ("c", "cked"),
  ("c", "cking"),
  ("y", "ies"),
  ("y", "ied"),
  ("sis", "ses"),
  ("on", "a"),
  ("um", "a"),
  ("ix", "ices"),
  ("ex", "ices"),
  ("us", "i"),
  ("a", "ae"),
]

// Each is a plural's ending, and the singular's. These are the ones that `grammar.singular` lacks.
const other_plurals: List<(Text, Text)> = [
  ("ies", "ie"),
  ("ches", "che"),
  ("ses", "s"),
  ("zzes", "z"),
  ("oes", "o"),
  ("is", "i"),
  ("us", "u"),
  ("ses", "sis"),
  ("ia", "ion"),
  ("mena", "menon"),
  ("a", "um"),
  ("ices", "ix"),
  ("ices", "ex"),
  ("i", "us"),
  ("ae", "a"),
]

// Most of these aren't words, which does no harm. But a very short word, such as R or TH, would
// become "red" or "thing", so that only gets a plural, and only if it ends its term.
fn variants(phrase: Str, is_last: Bool) -> List<(Text, Source)> {
  if phrase.size < 3 {
    return if is_last { [(phrase, :listed), ("{phrase}s", :added_to)] } else { [] }
  }

  added = with_endings(phrase)
  singulars = (grammar.singular(phrase).map(one => with_endings(one)) else [])
    + replaced(phrase, other_plurals).filter(one => one.size >= 3)
  added.map(it => (it, if it == phrase { Source.listed } else { Source.added_to }))
    + singulars.filter(it => not added.has(it)).map(it => (it, Source.singular))
}

fn with_endings(stem: Str) -> List<Text> { replaced(stem, endings) + doubled(stem) }

fn replaced(word: Str, changes: [(Text, Text)]) -> List<Text> {
  changes.filter_map(((ending, other)) => "{try word.strip_suffix(ending)}{other}")
}

const vowels = ascii_set("aeiou")
const doubling = ascii_set("bdfgklmnprstvz")

// As in formatted, modelling and quizzes.
fn doubled(stem: Str) -> List<Text> {
  [.., vowel, last] = stem.bytes else return []
  if not vowels.has(vowel) or not doubling.has(last) { return [] }
  suffixes: List<Str> = if last is 's' | 'z' { ["ed", "ing", "es"] } else { ["ed", "ing"] }
  suffixes.map(suffix => "{stem}{Char(last)}{suffix}")
}
