// An assignment, and the work that staff do toward its plain edition.
import error
import json { Json }
import unicode
import ./sources { Sources }
import ./text/terms

// Whether `text` has something to read, in at most `max_chars` characters. Without that test, a
// dash or an invisible character could stand in for a passage or an explanation.
pub fn is_writing(text: Str, max_chars: Int) -> Bool {
  text.char_count() <= max_chars and text.chars.any(c => {
    (unicode.is_letter(c) or unicode.is_digit(c)) and not unicode.is_default_ignorable(c)
  })
}

pub type Title = Text where is_writing(it, 120), "must have words, in at most 120 characters"

pub type Wording = Text
  where is_writing(it, 30_000), "must have words, in at most 30,000 characters"

pub type Quote = Text where is_writing(it, 1_000), "must have words, in at most 1,000 characters"

pub type Short = Text where is_writing(it, 500), "must have words, in at most 500 characters"

pub type TermName = Text
  where is_writing(it, 60) and terms.words_in(it).size <= 6,
    "must have 1 to 6 words, in at most 60 characters"

pub type Forms = List<TermName> where it.size <= max_forms
pub type Links = List<Int> where it.size <= 5
pub type Passages = List<Passage> where it.size <= 200

const max_requirements = 100
const max_terms = 100
const max_forms = 5

pub data Requirement is Json { number: Int, quote: Quote }

// What the lecturer set. A requirement stays marked when the text is reworded, even if its quote
// has gone, so that only the lecturer can drop it.
pub data Original { title: Title, text: Wording, requirements: List<Requirement> = [] }

// `covers` has the numbers of the requirements that this replaces. A heading may have none.
pub data Passage is Json { text: Short, covers: Links = [] }

// Without a title of its own, an edition has the original's.
pub data Draft is Json { title: Title? = none, passages: Passages = [] }

// A difficult term, which may be listed before anyone has explained it. `forms` has other ways to
// write it, such as "plagiarise" for "plagiarism".
pub data Term is Json { name: TermName, explanation: Short? = none, forms: Forms = [] }

// The lecturer's reason for each requirement that's signed off, by its number.
pub type SignOffs = Map<Int, Short>

pub data Assignment {
  original: Original,
  draft: Draft = Draft {},
  terms: List<Term> = [],
  revision: Int = 1,     // counts changes, so that someone can say which version they're acting on
  last_number: Int = 0,  // that a requirement was given
  sign_offs: SignOffs = SignOffs(),
}

// The title that its edition would have.
pub fn Assignment.title(self) -> Title { @draft.title else @original.title }

pub fn Assignment.mark(edit self, quote: Quote) {
  @original.check_quote(quote)
  if @original.requirements.size >= max_requirements {
    fail error.conflict(
      "an assignment has at most {max_requirements} requirements",
      code: "too_many",
    )
  }

  @last_number += 1
  @original.requirements.push(Requirement { number: @last_number, quote })
}

pub fn Assignment.requote(edit self, number: Int, quote: Quote) {
  at = error.found(@original.position_of(number))
  @original.check_quote(quote)
  @original.requirements[at].quote = quote
}

pub fn Assignment.unmark(edit self, number: Int) {
  _ = @original.requirements.remove(error.found(@original.position_of(number)))
  for edit passage in @draft.passages { passage.covers.retain(link => link != number) }
}

pub fn Assignment.check_revision(self, seen: Int) {
  if seen != @revision {
    fail error.conflict("it has changed, and is now at revision {@revision}", code: "stale")
  }
}

pub fn Assignment.rewrite(edit self, take draft: Draft) {
  for number in draft.passages.flat_map(passage => passage.covers) {
    if @original.position_of(number) is none {
      fail error.conflict("there is no requirement {number}", code: "no_such_requirement")
    }
  }

  @draft = draft
}

pub fn Draft.linked_to(self, number: Int) -> List<Passage> {
  @passages.filter(passage => passage.covers.has(number))
}

// `seen` is the revision that the lecturer read, so they can't sign words that they haven't seen.
pub fn Assignment.sign_off(edit self, number: Int, seen: Int, reason: Short) {
  _ = error.found(@original.position_of(number))
  @check_revision(seen)
  if @draft.linked_to(number).is_empty() {
    fail error.conflict("no passage is linked to requirement {number}", code: "not_covered")
  }

  @sign_offs[number] = reason
}

pub fn Assignment.take_back_sign_off(edit self, number: Int) {
  _ = error.found(@original.position_of(number))
  _ = @sign_offs.swap_remove(number)
}

// All that a sign-off is for: a requirement's quote, and the text and links of its passages.
data Pairing { quote: Quote?, passages: List<(Short, List<Int>)> }

fn Pairing.new(original: Original, draft: Draft, number: Int) -> Pairing {
  // The rule for stored sign-offs compares these, so nothing that a lecturer reads may be left out.
  spec linked = draft.passages.filter(passage => passage.covers.has(number))
  claim if result.quote is some(quote) {
    any it in original.requirements { it.number == number and it.quote == quote }
  } else {
    every it in original.requirements { it.number != number }
  }

  claim result.passages.size == linked.size and every at, passage in linked {
    result.passages[at].0 == passage.text
      and every link: Int { result.passages[at].1.has(link) == passage.covers.has(link) }
  }

  Pairing {
    quote: original.requirements.first_where(it => it.number == number)?.quote,
    passages: draft.linked_to(number).map(passage => (passage.text, in_order(passage.covers))),
  }
}

fn in_order(links: [Int]) -> List<Int> {
  claim every link: Int { result.has(link) == links.has(link) }

  Set.of(links).keys().sorted()
}

// The sign-offs that would still stand, if the original and the draft were changed to these.
pub fn Assignment.sign_offs_for(self, original: Original, draft: Draft) -> SignOffs {
  claim every number, reason in result {
    @sign_offs.get(number) == reason and @has_wording(original, draft, number)
  }

  @sign_offs.filter((number, _) => @has_wording(original, draft, number))
}

// Whether this requirement and its passages are worded here as they are in those.
pub fn Assignment.has_wording(self, original: Original, draft: Draft, number: Int) -> Bool {
  Pairing(@original, @draft, number) == Pairing(original, draft, number)
}

// Adds a term, or adds to the one that has its name. So explaining a term can't drop the forms that
// the lecturer listed.
pub fn Assignment.list_term(edit self, take term: Term) {
  if @position_of_term(term.name) is some(at) {
    listed = @terms[at]
    forms = Forms.of(Set.of(listed.forms + term.forms).keys())
      else fail error.conflict("a term has at most {max_forms} forms", code: "too_many")
    @terms[at] = Term {
      name: term.name,
      explanation: term.explanation else listed.explanation,
      forms,
    }
  } else if @terms.size < max_terms {
    @terms.push(term)
  } else {
    fail error.conflict("an assignment has at most {max_terms} terms", code: "too_many")
  }
}

pub fn Assignment.unlist_term(edit self, name: Str) {
  _ = @terms.remove(error.found(@position_of_term(name)))
}

fn Assignment.position_of_term(self, name: Str) -> Int? {
  key = terms.key(name)
  @terms.find_where(term => terms.key(term.name) == key)
}

fn Original.position_of(self, number: Int) -> Int? {
  @requirements.find_where(it => it.number == number)
}

fn Original.check_quote(self, quote: Str) {
  if not Sources(self).has(quote) {
    fail error.conflict(
      "quote the original, without cutting a word or a value short",
      code: "not_a_quote",
    )
  }
}
