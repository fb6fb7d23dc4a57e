fn value(text: Str) -> Value? { read(Tokens(text), 0)?.value }

expect value(each("Chapter 3", "chapter three", "third chapter")) == :numbered("chapter", "3")
expect value("3 chapters") is some(:quantity(_))
expect value("section 3.10") == :numbered("section", "3.10")
expect value("Question 2B") == :numbered("question", "2b")
expect value(each("section 500 words", "lecture 12 March", "First, read it.")) is none

test "a time is read along with the words that place it" {
  expect value(each("the end of March", "late March", "late in March")) is some(:placed("end", _))
  expect read_unplaced(Tokens("the end of March"), 0) is none
}

test "what isn't understood is kept as it was written" {
  expect value("BIO101") == :verbatim("bio101")
  expect value("31/02/2027") == :verbatim("31/02/2027")
  expect value("1,5 hours") == :verbatim("1,5 hour")
  expect value("999999999999999999 weeks") == :verbatim("999999999999999999 week")
  expect value("GMT") == :verbatim("gmt")
}
