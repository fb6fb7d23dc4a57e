// Decides whether one text is fairly quoted from another.
import ./facts { Fact, Mention, Reading }
import ./tokens { Tokens }
import ./trailing

// A token, and the facts that can't be quoted without it, nor it without them.
data Word { text: Text, ties: List<Fact> = [] }

// `codes` has a number for each word, since a long text is much quicker to search by those.
pub type Quotable { words: List<Word>, distinct: Set<Word>, codes: List<u16> }

pub fn Quotable.new(text: Str) -> Quotable {
  words = words_of(text)
  distinct = Set.of(words)
  Quotable { codes: words.map(word => code(distinct, word)), words, distinct }
}

// A quote has the same words in the same order, and they're read as they are in that place. So it
// can't cut through a value, as "five pages" does in "at most twenty-five pages".
pub fn Quotable.has(self, quote: Str) -> Bool {
  words = words_of(quote)
  codes = words.map(word => code(@distinct, word))
  for start in 0..=@words.size - words.size {
    end = start + words.size
    if @codes[start..end] == codes and @words[start..end] == words { return true }
  }

  false
}

fn code(distinct: Set<Word>, word: Word) -> u16 { u16.wrap(distinct.position(word) else -1) }

fn words_of(text: Str) -> List<Word> {
  Reading { tokens, mentions, .. } = Reading(text.trim())
  var words = List.filled_by(tokens.size(), at => Word { text: tokens.text(at) })
  for mention in mentions {
    for at in tied_positions(tokens, mention) { words[at].ties.push(mention.fact) }
  }

  words
}

// A value is tied to its first and last words, which take in its limit.
fn tied_positions(tokens: Tokens, mention: Mention) -> List<Int> {
  Mention { fact, start, end } = mention
  match fact {
    :value(_, _) => [start, end - 1]
    :word(:at_least | :at_most | :more_than | :less_than | :about | :since) => {
      at = limited_word(tokens, start, end)
      if tokens.kind(at) is some(:word | :figures) { [at] } else { [] }
    }
    :word(_) => []
  }
}

// What a limit that has no value is likely to be for, such as the B in "grade B or above", or the
// "merit" in "at least a merit".
fn limited_word(tokens: Tokens, start: Int, end: Int) -> Int {
  if tokens.text(start) is "or" | "and" {
    if tokens.text(start - 1) is "," | "(" { start - 2 } else { start - 1 }
  } else if trailing.determiners.has(tokens.text(end)) {
    end + 1
  } else {
    end
  }
}
