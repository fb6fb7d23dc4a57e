// An assignment, and the work that staff do toward its plain edition.
import unicode

// Whether `text` has something to read, in at most `max_chars` characters.
pub fn is_writing(text: Str, max_chars: Int) -> Bool {
  text.char_count() <= max_chars and not unicode.trim(text).is_empty()
}

pub type Title = Text where is_writing(it, 120), "must have 1 to 120 characters"
pub type Wording = Text where is_writing(it, 30_000), "must have 1 to 30,000 characters"

// What the lecturer set.
pub data Original { title: Title, text: Wording }

// `revision` counts changes, so that someone can say which version they're acting on.
pub data Assignment { original: Original, revision: Int = 1 }
