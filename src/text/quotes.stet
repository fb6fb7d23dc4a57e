// Decides whether one text is fairly quoted from another.
import ./facts { Fact, Mention, Reading }
import ./grammar
import ./preparing
import ./tokens { Tokens }

// A token, and the facts that can't be quoted without it, nor it without them.
data Word { text: Text, ties: List<Fact> = [] }

// `codes` has a number for each word, since a long text is much quicker to search by those.
pub type Quotable {
  pub readonly reading: Reading,
  words: List<Word>,
  distinct: Set<Word>,
  codes: List<u16>,
}
  claim describes(@words, @reading)
  claim @codes == @words.map(word => code(@distinct, word))

pub fn Quotable.new(text: Str) -> Quotable {
  claim identical(result.reading, read(text))

  reading = read(text)
  words = words_in(reading)
  distinct = Set.of(words)
  Quotable { codes: words.map(word => code(distinct, word)), reading, words, distinct }
}

// A quote has the same words in the same order, and they're read as they are in that place. So it
// can't cut through a value, as "five pages" does in "at most twenty-five pages".
pub fn Quotable.has(self, quote: Str) -> Bool {
  claim result == is_run_of(@words, words_in(read(quote)))
  claim if result { keeps_values_whole(@reading, read(quote)) }

  words = words_in(read(quote))
  codes = words.map(word => code(@distinct, word))
  for start in 0..=@words.size - words.size {
    invariant every done in 0..start { @words[done..done + words.size] != words }

    end = start + words.size
    if @codes[start..end] == codes and @words[start..end] == words {
      // This is the place that `keeps_values_whole` asks for.
      prove stands_at(@reading, read(quote), start)
      return true
    }
  }

  false
}

// Those of these quotes that it has.
pub fn Quotable.among(self, quotes: [Text]) -> List<Text> {
  @short_enough(quotes).filter(quote => @has(quote))
}

// Leaves out the quotes that are too long to be here, which saves reading most of them for a title.
// `has` doesn't take this shortcut, since it's proved to go by the words alone.
fn Quotable.short_enough(self, quotes: [Text]) -> List<Text> {
  room = @words.sum(word => word.text.size)
  quotes.filter(quote => quote.bytes.count(it => it.is_letter() or it.is_digit()) <= room)
}

// The facts that none of these quotes takes in whole, each with its first such wording. A quote
// counts at every place where it stands.
pub fn Quotable.facts_outside(self, quotes: [Text]) -> Map<Fact, Text> {
  var is_quoted = List.filled(@codes.size, false)
  for quote in @short_enough(quotes) {
    codes = words_in(read(quote)).map(word => code(@distinct, word))
    var done = 0
    for start in 0..=@codes.size - codes.size {
      end = start + codes.size
      if @codes[start..end] != codes { continue }
      for at in max(start, done)..end { is_quoted[at] = true }
      done = end
    }
  }

  var found = Map<Fact, Text>()
  for Mention { fact, start, end } in @reading.mentions {
    if is_quoted[start..end].has(false) and not found.has(fact) {
      found[fact] = @reading.tokens.written(start, end)
    }
  }

  found
}

spec fn is_run_of(words: [Word], part: [Word]) -> Bool {
  any start in 0..=words.size - part.size { words[start..start + part.size] == part }
}

// The quote stands word for word at some place in the text. A value starts or ends at one of its
// words just if the same value, with the same limit, does so in that place.
pub spec fn keeps_values_whole(text: Reading, quote: Reading) -> Bool {
  any start in 0..=text.tokens.size() - quote.tokens.size() { stands_at(text, quote, start) }
}

spec fn stands_at(text: Reading, quote: Reading, start: Int) -> Bool {
  every at in 0..quote.tokens.size() {
    quote.tokens.text(at) == text.tokens.text(start + at) and every fact: Fact {
      if fact is :value(_, _) {
        has_edge(quote.mentions, at, fact) == has_edge(text.mentions, start + at, fact)
      }
    }
  }
}

spec fn has_edge(mentions: [Mention], at: Int, fact: Fact) -> Bool {
  any it in mentions { it.fact == fact and (it.start == at or it.end == at + 1) }
}

spec fn describes(words: [Word], reading: Reading) -> Bool {
  words.size == reading.tokens.size()
    and (every at, word in words { word.text == reading.tokens.text(at) })
    and has_ties(words, reading.mentions)
}

spec fn has_ties(words: [Word], mentions: [Mention]) -> Bool {
  every at, word in words {
    every fact: Fact {
      if fact is :value(_, _) { word.ties.has(fact) == has_edge(mentions, at, fact) }
    }
  }
}

// A quote needn't be wrapped as the original is. It may take in just one of a pair of marks, or end
// at the stop in "Oct.", so long as its values are read the same.
pub fn read(text: Str) -> Reading {
  reading = Reading(text.trim())
  tokens = reading.tokens
  ignored = tokens.positions_where(at => preparing.is_leftover(tokens, at))
  if ignored.is_empty() { reading } else { reading.without(Set.of(ignored)) }
}

fn code(distinct: Set<Word>, word: Word) -> u16 { u16.wrap(distinct.position(word) else -1) }

// A value is tied to its first and last words, which take in its limit.
fn words_in(reading: Reading) -> List<Word> {
  claim describes(result, reading)

  Reading { tokens, mentions, .. } = reading
  var words = List.filled_by(tokens.size(), at => Word { text: tokens.text(at) })
  for done, Mention { fact, start, end } in mentions {
    invariant has_ties(words, mentions[..done])

    if fact is :value(_, _) {
      words[start].ties.push(fact)
      words[end - 1].ties.push(fact)
    } else if fact is :word(:at_least | :at_most | :more_than | :less_than | :about | :since) {
      at = limited_word(tokens, start, end)
      if tokens.kind(at) is some(:word | :figures) { words[at].ties.push(fact) }
    }
  }

  words
}

// What a limit that has no value is likely to be for, such as the B in "grade B or above", or the
// "merit" in "at least a merit".
fn limited_word(tokens: Tokens, start: Int, end: Int) -> Int {
  if tokens.text(start) is "or" | "and" {
    if tokens.text(start - 1) is "," | "(" { start - 2 } else { start - 1 }
  } else if grammar.determiners.has(tokens.text(end)) {
    end + 1
  } else {
    end
  }
}
