// Reads a number, whether it's in figures or in words.
import ./amount { Amount }
import ./tokens { Found, Tokens }

// Reads 2,500, 2.5 thousand, two and a half, 2½ or two thirds.
pub fn read(tokens: Tokens, at: Int) -> Found<Amount>? {
  number = try read_once(tokens, at)

  // Formal writing repeats a number, as in "five (5) days".
  if tokens.text(number.end) == "("
      and read_once(tokens, number.end + 1) is some(again)
      and again.value == number.value
      and tokens.text(again.end) == ")" {
    return Found { ..number, end: again.end + 1 }
  }

  number
}

fn read_once(tokens: Tokens, at: Int) -> Found<Amount>? {
  number = try (fraction(tokens, at) else mixed_number(tokens, at))
  scale = scales.get(tokens.text(number.end)) else return number
  Found { value: try number.value.times(scale), end: number.end + 1 }
}

// `low` starts a range or a choice, whose other number is here. It takes that one's scale words so
// long as it stays the smaller, as in "two to three thousand".
pub fn with_scale_of(tokens: Tokens, at: Int, low: Amount) -> Amount {
  high = read(tokens, at) else return low
  var scaled = low
  for word_at in reverse at + 1..high.end {
    larger = scaled.times(scales.get(tokens.text(word_at)) else break) else break
    if not larger.is_less_than(high.value) { break }
    scaled = larger
  }

  scaled
}

// Reads 21 or twenty-one.
pub fn whole(tokens: Tokens, at: Int) -> Found<Int>? {
  if digits(tokens.text(at)) is some(value) { return Found { value, end: at + 1 } }
  in_words(tokens, at)
}

// Reads 21st or twenty-first.
pub fn ordinal(tokens: Tokens, at: Int) -> Found<Int>? {
  if digits(tokens.text(at)) is some(value) {
    has_ending = tokens.is_joined(at + 1) and tokens.text(at + 1) is "st" | "nd" | "rd" | "th"
    return if has_ending { Found { value, end: at + 2 } } else { none }
  }

  if ordinals.get(tokens.text(at)) is some(value) { return Found { value, end: at + 1 } }

  ten = try tens.get(tokens.text(at))
  next = tokens.skip(at + 1, "-")
  unit = try ordinals.get(tokens.text(next))

  // No month has more days, and a thirty-second clip lasts half a minute.
  if unit < 10 and ten + unit <= 31 { Found { value: ten + unit, end: next + 1 } } else { none }
}

// Reads "and a half".
pub fn added_fraction(tokens: Tokens, at: Int) -> Found<Amount>? {
  if tokens.text(at) == "and" and tokens.text(at + 1) != "half" {
    fraction(tokens, at + 1)
  } else {
    none
  }
}

// Reads a text that has nothing but digits.
pub fn digits(text: Str) -> Int? { Int.of(try text.to_u64()) }

// Reads a Roman numeral in capitals, from I to XXXIX.
pub fn roman(text: Str) -> Int? { 1 + try numerals.find(text) }

const numerals: List<Text> = List.filled_by(39, at => {
  "X".repeat((at + 1) / 10)
    + ["", "I", "II", "III", "IV", "V", "VI", "VII", "VIII", "IX"][(at + 1) % 10]
})

fn numbered(words: Str, first: Int, step: Int = 1) -> List<(Text, Int)> {
  var pairs = List<(Text, Int)>()
  for word in words.words() { pairs.push((word, first + step * pairs.size)) }
  pairs
}

const small: Map<Text, Int> = Map.of_pairs(
  numbered("zero one two three four five six seven eight nine ten eleven twelve", 0)
    + numbered("thirteen fourteen fifteen sixteen seventeen eighteen nineteen", 13)
)

const tens: Map<Text, Int> =
  Map.of_pairs(numbered("twenty thirty forty fifty sixty seventy eighty ninety", 20, step: 10))

const ordinals: Map<Text, Int> = Map.of_pairs(
  numbered("first second third fourth fifth sixth seventh eighth ninth tenth eleventh", 1)
    + numbered("twelfth thirteenth fourteenth fifteenth sixteenth seventeenth eighteenth", 12)
    + numbered("nineteenth twentieth", 19)
    + numbered("thirtieth", 30)
)

const scales: Map<Text, Int> = Map.of_pairs([
  ("dozen", 12),
  ("hundred", 100),
  ("thousand", 1_000),
  ("million", 1_000_000),
  ("billion", 1_000_000_000),
  ("trillion", 1_000_000_000_000),
])

fn mixed_number(tokens: Tokens, at: Int) -> Found<Amount>? {
  if tokens.text(at) == "a" and tokens.text(at + 1) == "couple" and tokens.text(at + 2) == "of" {
    return Found { value: Amount(2), end: at + 3 }
  }

  number = if decimal(tokens.text(at)) is some(value) {
    Found { value, end: at + 1 }
  } else {
    words = try in_words(tokens, at)
    Found { value: Amount(words.value), end: words.end }
  }

  part = if tokens.kind(number.end) is some(:figures) {
    fraction(tokens, number.end)
  } else {
    added_fraction(tokens, number.end)
  }

  Found { value: extra, end } = part else return number
  Found { value: try number.value.plus(extra), end }
}

// Reads 1500, 1,500, 1.5 or .5. Figures such as 1,5 and 007 aren't plainly numbers.
fn decimal(text: Str) -> Amount? {
  (units, after_point) = text.cut('.')
  groups = units.split(',').list()
  is_grouped = groups.size == 1 or (groups[0].size <= 3 and groups[1..].all(it => it.size == 3))
  if not is_grouped or (units.size > 1 and units[0] == '0') { return none }

  places = after_point else ""
  Amount(try digits(groups.join("") + places), try 10.checked_pow(places.size))
}

fn fraction(tokens: Tokens, at: Int) -> Found<Amount>? {
  if tokens.text(at) == "half" {
    end = if tokens.text(at + 1) is "a" | "an" { at + 2 } else { at + 1 }
    return Found { value: Amount(1, 2), end }
  }

  if tokens.text(at).cut('/') is (above, some(below)) {
    (top, bottom) = (try digits(above), try digits(below))

    // 6/8 may be a date or a score, so it mustn't match 3/4.
    if top >= bottom or top.gcd(bottom) != 1 { return none }
    return Found { value: Amount(top, bottom), end: at + 1 }
  }

  count = if tokens.text(at) == "a" { 1 } else { try small.get(tokens.text(at)) }
  next = tokens.skip(at + 1, "-")
  name = if count == 1 { tokens.text(next) } else { try tokens.text(next).strip_suffix("s") }
  parts = match name {
    "half" => 2
    "quarter" => 4
    "first" | "second" => return none
    else => try ordinals.get(name)
  }

  Found { value: Amount(count, parts), end: next + 1 }
}

// Reads a whole number such as two thousand five hundred, up to a scale word of `below` or more.
fn in_words(tokens: Tokens, at: Int, below: Int = Int.max_value()) -> Found<Int>? {
  decreases below

  var number = if tokens.text(at) == "a" and scales.has(tokens.text(at + 1)) {
    Found { value: 1, end: at + 1 }
  } else {
    try under_a_hundred(tokens, at)
  }

  var last_scale = 1
  while scale_word(tokens, number.end) is some(scale) and last_scale < scale.value < below {
    number = Found { value: try number.value.checked_mul(scale.value), end: scale.end }
    last_scale = scale.value

    // allow(deep-input): each level has a smaller scale word, and there are six.
    rest = in_words(tokens, tokens.skip(scale.end, "and"), below: scale.value) else continue

    // "Between one thousand and two thousand" has two numbers.
    if rest.value < scale.value and scale_word(tokens, rest.end)?.value != scale.value {
      number = Found { value: try number.value.checked_add(rest.value), end: rest.end }
    }
  }

  number
}

fn scale_word(tokens: Tokens, at: Int) -> Found<Int>? {
  next = tokens.skip(at, "-")
  Found { value: try scales.get(tokens.text(next)), end: next + 1 }
}

fn under_a_hundred(tokens: Tokens, at: Int) -> Found<Int>? {
  if small.get(tokens.text(at)) is some(value) { return Found { value, end: at + 1 } }

  ten = try tens.get(tokens.text(at))
  next = tokens.skip(at + 1, "-")

  // "Twenty five-minute talks" has two numbers.
  is_apart = next == at + 1 and tokens.text(next + 1) == "-"
  if small.get(tokens.text(next)) is some(unit) and 1 <= unit <= 9 and not is_apart {
    return Found { value: ten + unit, end: next + 1 }
  }

  Found { value: ten, end: at + 1 }
}
