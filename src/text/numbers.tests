// The number that all of `text` is.
fn number(text: Str) -> Amount? {
  tokens = Tokens(text)
  found = try read(tokens, 0)
  if found.end == tokens.size() { found.value } else { none }
}

test "a number is the same however it's spelled" {
  expect number(each("2500", "2,500", "2500.00", "2.5 thousand", "twenty-five hundred"))
    == Amount(2500)
  expect number(each("two thousand five hundred", "two and a half thousand")) == Amount(2500)
  expect number(each("1.5", "1½", "1 1/2", "one and a half")) == Amount(3, 2)
  expect number(each(".5", "half", "a half", "one-half")) == Amount(1, 2)
  expect number(each("0.75", "3/4", "three quarters")) == Amount(3, 4)
  expect number(each("6", "half a dozen")) == Amount(6)
}

test "nothing is rounded" {
  expect number("a third") == Amount(1, 3)
  expect number("0.333333333333333333") == Amount(333_333_333_333_333_333, 10.pow(18))
  expect number("9007199254740993") != number("9007199254740992")
}

test "figures that may not be a number aren't read as one" {
  expect number(each("", "1,5", "1234,567", "007", "3.2.1", "6/8", "5/0", "9".repeat(19))) is none
}

test "two numbers in a row stay apart" {
  expect read(Tokens("one thousand and two thousand"), 0)?.value == Amount(1000)
  expect read(Tokens("two hundred and three hundred"), 0)?.value == Amount(200)
  expect read(Tokens("twenty five-minute talks"), 0)?.value == Amount(20)
}

test "an ordinal is read in figures or in words, and a plain number isn't one" {
  expect ordinal(Tokens(each("21st", "twenty-first", "Twenty First")), 0)?.value == 21
  expect ordinal(Tokens(each("21", "twenty", "thirty-second")), 0) is none
}

test roman {
  "I"     => 1
  "XIV"   => 14
  "XXXIX" => 39
  "IIX"   => none
  ""      => none
}

fn spelled(n: Int) -> Text {
  for (scale, name) in [(1_000_000, "million"), (1000, "thousand"), (100, "hundred")] {
    if n < scale { continue }
    (head, rest) = ("{spelled(n / scale)} {name}", n % scale)
    if rest == 0 { return head }
    return if rest < 100 { "{head} and {spelled(rest)}" } else { "{head} {spelled(rest)}" }
  }

  names = """
    zero one two three four five six seven eight nine ten eleven twelve thirteen fourteen fifteen
    sixteen seventeen eighteen nineteen twenty thirty forty fifty sixty seventy eighty ninety
    """
  words = names.words().list()
  if n < 20 { return words[n] }
  if n % 10 == 0 { words[18 + n / 10] } else { "{words[18 + n / 10]}-{words[n % 10]}" }
}

type Group = Int where 0 <= it <= 999

test "a whole number reads the same in words and in figures" (
  high: Group,
  middle: Group,
  low: Group,
) {
  n = high * 1_000_000 + middle * 1000 + low
  for text in [spelled(n), "{n}", n.with_commas()] { expect number(text) == Amount(n) }
}
