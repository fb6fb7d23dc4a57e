// Measures how hard sentences are to read, by the Flesch-Kincaid grade. That's the year of American
// school in which a pupil could read them.
import json { Json }
import ./tokens { Tokens }

// The usual advice for plain English.
const most_plain_words = 20
const highest_plain_grade = 9

// The formula makes too much of one long word in a sentence that's shorter than this.
const fewest_graded_words = 6

pub data Sentence is Json { text: Text, words: Int, syllables: Int, grade: Int }

pub fn sentences_in(text: Str) -> List<Sentence> {
  tokens = Tokens(text)
  var sentences = List<Sentence>(), start = 0
  for end in 1..=tokens.size() {
    if not is_between_sentences(tokens, end) { continue }
    if measured(tokens, start, end) is some(sentence) { sentences.push(sentence) }
    start = end
  }

  sentences
}

// Unlike `grammar.ends_sentence`, this goes on over a semicolon, which gives a reader no rest.
fn is_between_sentences(tokens: Tokens, at: Int) -> Bool {
  if at == tokens.size() or tokens.text(at) == "\n" or tokens.text(at - 1) == "\n" { return true }

  stop = if tokens.text(at - 1) is ")" | "'" | "\"" { at - 2 } else { at - 1 }

  // "e" and "g" are the ends of i.e. and e.g.
  is_abbreviation =
    tokens.text(stop - 1) is "dr" | "prof" | "mr" | "mrs" | "ms" | "p" | "pp" | "e" | "g"
  is_lower_case = tokens.kind(at) is some(:word) and not tokens.is_capitalized(at)
  tokens.text(stop) is "." | "!" | "?"
    and not (is_abbreviation or is_lower_case or tokens.is_joined(at))
}

fn measured(tokens: Tokens, start: Int, end: Int) -> Sentence? {
  var words = 0, syllables = 0
  for at in start..end {
    if tokens.kind(at) is some(:symbol) { continue }
    words += 1
    syllables += syllables_in(tokens.text(at))
  }

  if words == 0 { return none }
  Sentence { text: tokens.written(start, end), words, syllables, grade: grade(1, words, syllables) }
}

pub fn Sentence.is_hard(self) -> Bool {
  @words > most_plain_words or (@words >= fewest_graded_words and @grade > highest_plain_grade)
}

// The grade of these sentences together, if there are any.
pub fn overall_grade(sentences: [Sentence]) -> Int? {
  if sentences.is_empty() { return none }
  grade(sentences.size, sentences.sum(it => it.words), sentences.sum(it => it.syllables))
}

// The formula goes below zero for the simplest text, but there's no grade below 0.
fn grade(sentences: Int, words: Int, syllables: Int) -> Int {
  exact = 0.39 * F64(words) / F64(sentences) + 11.8 * F64(syllables) / F64(words) - 15.59
  max(exact.round().to_int() else panic("a sentence has words"), 0)
}

const vowels = ascii_set("aeiouy")

// An estimate: each run of vowels is a syllable, apart from a silent ending.
fn syllables_in(word: Str) -> Int {
  letters = word.lower_ascii()
  var runs = 0
  for at, letter in letters.bytes {
    if vowels.has(letter) and (at == 0 or not vowels.has(letters[at - 1])) { runs += 1 }
  }

  max(if has_silent_ending(letters) { runs - 1 } else { runs }, 1)
}

// The last e is silent in make, makes and marked, but not in table, pages or cited.
fn has_silent_ending(word: Str) -> Bool {
  for (ending, sounded_after) in [("e", "l"), ("es", "cghlsxz"), ("ed", "dt")] {
    if word.strip_suffix(ending)?.bytes.last() is some(letter) {
      return not vowels.has(letter) and not sounded_after.has(letter)
    }
  }

  false
}
