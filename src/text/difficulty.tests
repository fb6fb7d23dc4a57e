expect syllables_in(each("the", "make", "makes", "marked", "500")) == 1
expect syllables_in(each("table", "pages", "cited", "Essay", "degree")) == 2
expect syllables_in("analysis") == 4

test "each sentence is measured" {
  expect sentences_in("Write an essay. Give it 1.5\nline spacing.\n\n---\nGood luck") == [
    Sentence { text: "Write an essay.", words: 3, syllables: 4, grade: 1 },
    Sentence { text: "Give it 1.5 line spacing.", words: 5, syllables: 6, grade: 1 },
    Sentence { text: "Good luck", words: 2, syllables: 2, grade: 0 },
  ]
}

expect sentences_in(`Ask Dr. Lee (see p. 4). Say "Why?" 5 is enough.`).map(it => it.words)
  == [6, 2, 3]

// "The Australian platypus is seemingly a hybrid of a mammal and reptilian creature" is a
// well-known example, whose grade is 11.3.
expect grade(sentences: 1, words: 13, syllables: 24) == 11
expect overall_grade(sentences_in("...")) is none

test "a sentence is hard if it's long, or its words are" {
  expect not sentences_in("Go ".repeat(20))[0].is_hard()
  expect sentences_in("Go ".repeat(21))[0].is_hard()
  expect sentences_in("Critically evaluate the contemporary methodological literature.")[0]
    .is_hard()
  expect not sentences_in("Add a bibliography.")[0].is_hard()
}

test "any text can be measured" (text: Text) {
  sentences = sentences_in(text)
  expect (overall_grade(sentences) is none) == sentences.is_empty()
  expect sentences.all(it => 1 <= it.words <= it.syllables)
}
