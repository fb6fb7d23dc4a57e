// Measures how hard sentences are to read, by the Flesch-Kincaid grade. That's the year of American
// school in which a pupil could read them.
import json { Json }
import unicode
import extra/ucd/breaks
import ./tokens

// The usual advice for plain English.
const most_plain_words = 20
const highest_plain_grade = 9

// The formula makes too much of one long word in a sentence that's shorter than this.
const fewest_graded_words = 6

pub data Sentence is Json { text: Text, words: Int, syllables: Int, grade: Int }

pub fn sentences_in(text: Str) -> List<Sentence> {
  unwrapped = tokens.unwrapped(text)
  breaks.sentences(unwrapped).filter_map(sentence => {
    counts = breaks.words(sentence).map(word => syllables_in(word.text))
    if counts.is_empty() { return none }

    (words, syllables) = (counts.size, counts.sum())
    Sentence { text: unicode.trim(sentence), words, syllables, grade: grade(1, words, syllables) }
  })
}

pub fn Sentence.is_hard(self) -> Bool {
  @words > most_plain_words or (@words >= fewest_graded_words and @grade > highest_plain_grade)
}

// The grade of these sentences together, if there are any.
pub fn overall_grade(sentences: [Sentence]) -> Int? {
  if sentences.is_empty() { return none }
  grade(sentences.size, sentences.sum(it => it.words), sentences.sum(it => it.syllables))
}

// The formula goes below zero for the simplest text, but there's no grade below 0.
fn grade(sentences: Int, words: Int, syllables: Int) -> Int {
  exact = 0.39 * F64(words) / F64(sentences) + 11.8 * F64(syllables) / F64(words) - 15.59
  max(exact.round().to_int() else panic("a sentence has words"), 0)
}

const vowels = ascii_set("aeiouy")

// An estimate: each run of vowels is a syllable, apart from a silent ending.
fn syllables_in(word: Str) -> Int {
  letters = word.lower_ascii()
  var runs = 0
  for at, letter in letters.bytes {
    if vowels.has(letter) and (at == 0 or not vowels.has(letters[at - 1])) { runs += 1 }
  }

  max(if has_silent_ending(letters) { runs - 1 } else { runs }, 1)
}

// The last e is silent in make, makes and marked, but not in table, pages or cited.
fn has_silent_ending(word: Str) -> Bool {
  for (ending, sounded_after) in [("e", "l"), ("es", "cghlsxz"), ("ed", "dt")] {
    if word.strip_suffix(ending)?.bytes.last() is some(letter) {
      return not vowels.has(letter) and not sounded_after.has(letter)
    }
  }

  false
}
