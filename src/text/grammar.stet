// The plain English grammar that the readers share.
import ./numbers
import ./tokens { Tokens, word_set }

// The position after a hyphen that touches the last token, and otherwise the same position.
pub fn after_hyphen(tokens: Tokens, at: Int) -> Int {
  if tokens.is_joined(at) { tokens.skip(at, "-") } else { at }
}

// Whether this is a word, and is neither a number nor one that only holds a sentence together.
pub fn may_name_a_thing(tokens: Tokens, at: Int) -> Bool {
  tokens.kind(at) is some(:word)
    and not grammar_words.has(tokens.text(at))
    and numbers.whole(tokens, at) is none
}

const grammar_words: Set<Text> = word_set("""
  a an the this that these those each every any all both no not your their our its my you we they i
  it of in on at to for from by with without within into about as per than before after during
  between until over under and or but so if unless except when where which who while because then
  only is are was were be has have had do does will would can could may might must shall should
  max maximum min minimum approx approximately more less fewer plus using including excluding
  onward onwards please today tonight tomorrow
  """)

// The words that start an object, as in "under the table".
pub const determiners: List<Text> = [
  "a", "an", "the", "this", "that", "these", "those", "each", "every", "any", "all", "both", "your",
  "their", "our", "its", "my", "it",
]

pub const irregular_plurals: Map<Text, Text> = Map.of_pairs([
  ("children", "child"),
  ("men", "man"),
  ("women", "woman"),
  ("mice", "mouse"),
  ("teeth", "tooth"),
  ("feet", "foot"),
  ("criteria", "criterion"),
  ("phenomena", "phenomenon"),
  ("stimuli", "stimulus"),
  ("staff", "staff"),
])

pub fn is_plural(tokens: Tokens, at: Int) -> Bool {
  word = tokens.text(at)
  may_name_a_thing(tokens, at) and (irregular_plurals.has(word) or singular(word) is not none)
}

// Returns none unless the word looks like a regular plural.
pub fn singular(word: Str) -> Text? {
  if ["ss", "us", "is", "'s"].any(ending => word.ends_with(ending)) { return none }
  if word.strip_suffix("ies") is some(stem) { return "{stem}y" }
  takes_es = ["sses", "xes", "ches", "shes"].any(ending => word.ends_with(ending))
  word.strip_suffix(if takes_es { "es" } else { "s" })
}
