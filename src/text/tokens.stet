// Splits English text into words, figures and symbols, which every other reader works on. Case,
// ligatures, invisible characters and the style of a dash or an apostrophe make no difference.
import unicode

pub type Kind = word | figures | symbol

// `text` is the folded form. `start` and `end` are where it was written, in bytes.
data Token { kind: Kind, text: Text, start: Int, end: Int }

// Readers look ahead and behind freely, so a position outside the text is allowed, and has nothing.
pub type Tokens { source: Text, list: List<Token> }

// What a reader found, and the position after it.
pub data Found<T> { value: T, end: Int }

pub fn Tokens.new(text: Str) -> Tokens {
  source = unwrapped(text)
  var list = List<Token>(), start = 0
  while char_at(source, start) is some(first) {
    if first != '\n' and first.is_space() {
      start += first.utf8_size()
      continue
    }

    (kind, end) = scan(source, start, first, is_joined: list.last()?.end == start)
    list.push(Token { kind, text: folded(source[start..end], kind), start, end })
    start = end
  }

  Tokens { source, list }
}

pub fn Tokens.size(self) -> Int { @list.size }

pub fn Tokens.text(self, at: Int) -> Str {
  if 0 <= at < @list.size { @list[at].text } else { "" }
}

pub fn Tokens.kind(self, at: Int) -> Kind? { @list.get(at)?.kind }

// The tokens from `from` up to `to`, as they were written.
pub fn Tokens.written(self, from: Int, to: Int) -> Str {
  @source[@list[from].start..@list[to - 1].end]
}

// Whether this token follows the last with no space between, as in 5pm.
pub fn Tokens.is_joined(self, at: Int) -> Bool {
  0 < at < @list.size and @list[at - 1].end == @list[at].start
}

pub fn Tokens.is_capitalized(self, at: Int) -> Bool {
  @list.get(at) is some(token) and @source[token.start] is 'A'..='Z'
}

// The position after `text` if that's here, and otherwise the same position.
pub fn Tokens.skip(self, at: Int, text: Str) -> Int {
  if @text(at) == text { at + 1 } else { at }
}

pub fn Tokens.positions_where(self, is_wanted: fn(Int) -> Bool) -> List<Int> {
  List.filled_by(@list.size, at => at).filter(is_wanted)
}

// The same text, with spaces in place of the tokens at these positions.
pub fn Tokens.without(self, dropped: Set<Int>) -> Tokens {
  Tokens { source: @source, list: @positions_where(at => not dropped.has(at)).map(at => @list[at]) }
}

const longest_phrase = 4

// Finds the longest of `phrases` that starts here. Each is its tokens with a space between them,
// and none has figures.
pub fn Tokens.phrase<T: Copy + Owned>(self, at: Int, phrases: Map<Text, T>) -> Found<T>? {
  if at < 0 { return none }
  var found: Found<T>? = none, phrase = ""
  for next in at..min(at + longest_phrase, @list.size) {
    if @list[next].kind is :figures { break }
    phrase.add(@list[next].text)
    if phrases.get(phrase) is some(value) { found = Found { value, end: next + 1 } }
    phrase.push(' ')
  }

  found
}

// Makes a Map for `Tokens.phrase` from a table, whose rows list their phrases between commas.
pub fn phrase_map<T: Copy + Owned>(rows: [T], phrases: fn(T) -> Text) -> Map<Text, T> {
  var map = Map<Text, T>()
  for row in rows {
    listed = phrases(row)
    for phrase in listed.split(',') {
      if not phrase.is_blank() { map[phrase.trim()] = row }
    }
  }

  map
}

pub fn word_set(words: Str) -> Set<Text> { Set.of(words.words().map(word => "{word}")) }

// Drops invisible characters, and joins a line to the last if it starts in lower case. lines.stet
// judges every other break. This one is here because a saved term's limit of six words is counted
// in tokens, so moving or editing it changes the saved types (`stet doc SCHEMAS`).
pub fn unwrapped(text: Str) -> Text {
  var joined = ""
  for index, line in text.lines() {
    goes_on = char_at(unicode.trim(line), 0) is some(first) and unicode.is_lower(first)
    if index > 0 {
      joined.push(if goes_on { ' ' } else { '\n' })
    }

    for c in line.chars {
      if not unicode.is_default_ignorable(c) { joined.push_char(c) }
    }
  }

  joined
}

// Whether this has an invisible mark that can make a screen show 21 as 12.
pub fn may_be_reversed(text: Str) -> Bool {
  text.chars.any(
    c => c is '\u{61c}' | '\u{200f}' | '\u{202b}' | '\u{202e}' | '\u{2067}' | '\u{2068}'
  )
}

fn char_at(text: Str, at: Int) -> Char? { (try text.decode_char(at)).0 }

fn has_digit_at(text: Str, at: Int) -> Bool { char_at(text, at) is some(c) and unicode.is_digit(c) }

// Returns the kind of the token that starts with `first`, and where it ends.
fn scan(text: Str, start: Int, first: Char, is_joined: Bool) -> (Kind, Int) {
  next = start + first.utf8_size()
  if unicode.is_letter(first) { return (:word, word_end(text, next)) }

  is_bare_decimal = first == '.' and not is_joined and has_digit_at(text, next)
  if unicode.is_digit(first) or is_bare_decimal { return (:figures, figures_end(text, next)) }

  (if unicode.category(first) is :other_number | :letter_number { :figures } else { :symbol }, next)
}

// Keyboards and word processors give all of these for one.
fn is_apostrophe(c: Char) -> Bool {
  c is '\'' | '’' | '‘' | '`' | '\u{b4}' | '\u{2bc}' | '\u{2032}' | '\u{ff07}'
}

// A word may have digits and apostrophes in it, as A4 and don't do.
fn word_end(text: Str, from: Int) -> Int {
  var at = from
  while char_at(text, at) is some(c) {
    next = at + c.utf8_size()
    is_inside = if is_apostrophe(c) and not unicode.is_letter(c) {
      char_at(text, next) is some(after) and unicode.is_letter(after)
    } else {
      unicode.is_letter(c) or unicode.is_digit(c) or unicode.category(c) is :nonspacing_mark
    }

    if not is_inside { break }
    at = next
  }

  at
}

// Figures may have punctuation between their digits, as 1,500 and 17:30 do.
fn figures_end(text: Str, from: Int) -> Int {
  var at = from
  while char_at(text, at) is some(c) {
    is_inside = unicode.is_digit(c) or (c is ',' | '.' | ':' | '/' and has_digit_at(text, at + 1))
    if not is_inside { break }
    at += c.utf8_size()
  }

  at
}

fn folded(token: Str, kind: Kind) -> Text {
  if token.is_ascii() and not token.has('`') { return token.lower_ascii() }

  // This comes first, since NFKC would split an accent that stands for an apostrophe.
  var plain = ""
  for c in token.chars {
    plain.push_char(if kind is :word and is_apostrophe(c) { '\'' } else { c })
  }

  // U+02BC is a letter, so it stays in its word even at the end.
  if plain.size > 1 and plain.ends_with("'") { _ = plain.pop() }

  var text = ""
  for c in unicode.fold_full(unicode.nfkc(plain)).chars {
    text.push_char(match c {
      '‘' | '’' => '\''
      '“' | '”' => '"'
      '\u{2010}'..='\u{2013}' | '\u{2212}' => '-'  // hyphens, the en dash and the minus sign
      '\u{2044}' => '/'                            // the slash that NFKC puts in ½
      else => c
    })
  }

  text
}
