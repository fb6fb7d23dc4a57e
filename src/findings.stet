// What a review can find. A problem holds the edition back, and a warning is for people to judge.
import json { Json }
import ./assignment { SignOffs }

pub table Problem | message: Str {
  nothing_marked  | "The lecturer hasn't marked any requirements."
  outdated_quote  | "The original no longer says this. The lecturer has to mark it again."
  not_covered     | "No passage covers this requirement."
  lost            | "The requirement says this, and its passages don't."
  made_up         | "This isn't in the part of the original that it stands for."
  hidden_mark     | "This has an invisible right-to-left mark, which can show 21 as 12. Retype it."
  term_in_title   | "Nothing can be explained before the title. Give the draft a plainer one."
  no_explanation  | "This term is used, and has no explanation."
  circular        | "This term's explanation needs another, which needs this one."
}

pub table Warning | message: Str {
  word_dropped    | "The requirement has this word, and its passages have nothing like it."
  word_added      | "This isn't in the part of the original that it stands for."
  said_less       | "The requirement says this more often than its passages do. Check each use."
  unread_limit    | "This may limit the value beside it, and only one wording has it. Compare them."
  reordered       | "These values are in another order. Check that they haven't been swapped."
  unmarked        | "The original says this outside the marked requirements."
  term_not_found  | "This term isn't in the original or the preview. Check how it's spelled there."
  hard_sentence   | "This sentence is hard to read."
}

// Passages count from 1, in the draft's order.
pub type Place = original | title | requirement(Int) | passage(Int) | term(Text)

// `words` are the ones at issue. Those of a value or a small word are as they were read, so they
// lack pairs of marks, invisible characters and a line break before lower case. `signers` has the
// numbers of the requirements whose sign-offs would together accept this, and is empty if none
// would.
pub data Finding<Kind> { kind: Kind, place: Place, words: Text = "", signers: List<Int> = [] }

pub fn Finding.can_sign_off(self) -> Bool { not @signers.is_empty() }

pub fn Finding.is_accepted(self, signed: SignOffs) -> Bool {
  @can_sign_off() and @signers.all(number => signed.has(number))
}

pub Place is Json
