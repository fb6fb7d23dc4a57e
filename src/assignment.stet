// An assignment, and the work that staff do toward its plain edition.
import error
import json { Json }
import unicode
import ./text/quotes { Quotable }

// Whether `text` has something to read, in at most `max_chars` characters. Without that test, a
// dash or an invisible character could stand in for a passage or an explanation.
pub fn is_writing(text: Str, max_chars: Int) -> Bool {
  text.char_count() <= max_chars and text.chars.any(c => {
    (unicode.is_letter(c) or unicode.is_digit(c)) and not unicode.is_default_ignorable(c)
  })
}

pub type Title = Text where is_writing(it, 120), "must have words, in at most 120 characters"

pub type Wording = Text
  where is_writing(it, 30_000), "must have words, in at most 30,000 characters"

pub type Quote = Text where is_writing(it, 1_000), "must have words, in at most 1,000 characters"

const max_requirements = 100

pub data Requirement is Json { number: Int, quote: Quote }

// What the lecturer set. A requirement stays marked when the text is reworded, even if its quote
// has gone, so that only the lecturer can drop it.
pub data Original { title: Title, text: Wording, requirements: List<Requirement> = [] }

pub data Assignment {
  original: Original,
  revision: Int = 1,     // counts changes, so that someone can say which version they're acting on
  last_number: Int = 0,  // that a requirement was given
}

pub fn Assignment.mark(edit self, quote: Quote) {
  @original.check_quote(quote)
  if @original.requirements.size >= max_requirements {
    fail error.conflict(
      "an assignment has at most {max_requirements} requirements",
      code: "too_many",
    )
  }

  @last_number += 1
  @original.requirements.push(Requirement { number: @last_number, quote })
}

pub fn Assignment.requote(edit self, number: Int, quote: Quote) {
  at = error.found(@original.position_of(number))
  @original.check_quote(quote)
  @original.requirements[at].quote = quote
}

pub fn Assignment.unmark(edit self, number: Int) {
  _ = @original.requirements.remove(error.found(@original.position_of(number)))
}

fn Original.position_of(self, number: Int) -> Int? {
  @requirements.find_where(it => it.number == number)
}

fn Original.check_quote(self, quote: Str) {
  if not Quotable(@text).has(quote) {
    fail error.conflict(
      "quote the original, without cutting a word or a value short",
      code: "not_a_quote",
    )
  }
}
