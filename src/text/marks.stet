// Takes out the pairs of asterisks, underscores and quotation marks in a text, so that a value is
// read as it would be without them. It also tells readers which marks were left in.
import unicode
import ./parts
import ./tokens { Tokens }

type Style = asterisk | underscore | double_quote | single_quote

table style_of(c: Char) -> Style? {
  '*'                                    => :asterisk
  '_'                                    => :underscore
  '"' or '“' or '”' or '„' or '«' or '»' => :double_quote
  '\'' or '‘' or '’'                     => :single_quote
  _                                      => none
}

// Some marks of one style, and the characters on either side of them.
data Run { style: Style, start: Int, end: Int, before: Char, after: Char }

// A mark that's waiting for its other half.
data Opener { at: Int, is_in_word: Bool }

pub fn removed(text: Str) -> Text {
  if text.chars.all(c => style_of(c) is none) { return text }

  chars = text.char_list()
  var is_dropped = List.filled(chars.size, false), waiting = Map<Style, List<Opener>>()
  runs = runs_in(chars)
  for run in runs {
    edit openers = waiting.get_or_insert(run.style, [])
    for at in run.start..run.end {
      if openers.last() is some(opener) and opener.at < run.start and run.can_close(opener) {
        is_dropped[opener.at] = true
        is_dropped[at] = true
        _ = openers.pop()
      } else if run.can_open() {
        openers.push(Opener { at, is_in_word: is_in_word(run.before) })
      }

      if run.is_never_text(chars) { is_dropped[at] = true }
    }
  }

  for run in runs {
    if starts_title(chars[run.end..]) { is_dropped[run.end - 1] = false }
  }

  var plain = ""
  for at, c in chars {
    if not is_dropped[at] { plain.push_char(c) }
  }

  plain
}

fn runs_in(chars: [Char]) -> List<Run> {
  var runs = List<Run>()
  for at, c in chars {
    style = style_of(c) else continue
    after = chars.get(at + 1) else ' '
    if edit runs.last() is some(last) and last.end == at and last.style == style {
      last.end += 1
      last.after = after
    } else {
      runs.push(Run { style, start: at, end: at + 1, before: chars.get(at - 1) else ' ', after })
    }
  }

  runs
}

fn is_in_word(c: Char) -> Bool { unicode.is_letter(c) or unicode.is_digit(c) }

fn Run.is_quotation(self) -> Bool { @style is :double_quote | :single_quote }

// As in 2*3 or "don't".
fn Run.is_part_of_word(self) -> Bool {
  (unicode.is_digit(@before) and unicode.is_digit(@after))
    or (@style is :single_quote and unicode.is_letter(@before) and unicode.is_letter(@after))
}

// Bold may start within a word, as in 5**pm**, but the marks in "A*," and 2"x3" start nothing.
fn Run.can_open(self) -> Bool {
  if @after.is_space() or @is_part_of_word() { return false }
  not is_in_word(@before) or (not @is_quotation() and (is_in_word(@after) or @after == '('))
}

// A pair has at least one end at the edge of a word, so there's none in essay_v_2.
fn Run.can_close(self, opener: Opener) -> Bool {
  not @before.is_space()
    and @before != '('
    and not @is_part_of_word()
    and not (opener.is_in_word and is_in_word(@after))
}

// These go even if their other half is spaced off, or is outside a quote.
fn Run.is_never_text(self, chars: [Char]) -> Bool {
  is_bold = not @is_quotation() and @end - @start == 2
  (is_bold and not (is_in_word(@before) and is_in_word(@after))) or chars[@start] is '«' | '»'
}

// A mark is all that keeps a part from being named in: the book *A Doll's House*.
fn starts_title(chars: [Char]) -> Bool {
  if chars is not ['A' | 'I', ' ', ..] { return false }
  tokens = Tokens(chars.first_items(60).map(c => "{c}").join(""))
  parts.starts_sentence(tokens, 0) or (tokens.is_capitalized(1) and parts.starts_phrase(tokens, 0))
}

// Whether this token is a mark that `removed` left in. A token's quotation marks are all straight.
fn is_left(tokens: Tokens, at: Int) -> Bool { tokens.text(at) is "*" | "_" | "'" | "\"" }

// Whether it's one of those, other than one for feet or inches.
pub fn is_stray(tokens: Tokens, at: Int) -> Bool {
  if not is_left(tokens, at) { return false }
  follows_figures = tokens.is_joined(at) and tokens.kind(at - 1) is some(:figures)
  tokens.text(at) is "*" | "_" or not follows_figures
}

const most_in_a_row = 3  // as in ***

// The position after any marks that were left here. A unit is looked for beyond them, even after
// figures.
pub fn skip(tokens: Tokens, at: Int) -> Int {
  var next = at
  while next < at + most_in_a_row and is_left(tokens, next) { next += 1 }
  next
}
