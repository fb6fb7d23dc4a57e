const sheet = "Write at most twenty-five\npages (7,500 words) by 12 March 2027. Don’t copy."

expect Quotable(sheet).has(each(sheet, "write at most twenty-five pages", "Don't  copy.\n"))
expect not Quotable(sheet).has(each("Write a poem", "rite", "500 words", "2 March 2027"))
expect not Quotable(sheet).has(each("five pages", "twenty-five pages", "by 12 March"))

test "a quote can't cut a value short, even if the original has the shorter one elsewhere" {
  (original, quote) = each(
    ("Write at least 500 words on Hamlet. Write 500 words on Lear.", "500 words on Hamlet"),
    ("Use 10 slides or fewer for the talk. Print 10 slides.", "Use 10 slides"),
    ("Use 5 mg/ml. Weigh 5 mg.", "Use 5 mg"),
    ("Start on 3 May 2028. Enrol by 3 May.", "Start on 3 May"),
    ("Read chapter 3.", "Read chapter"),
    ("Get a grade B or above.", "Get a grade B"),
    ("Get a grade B (or above).", "grade B"),
    ("Get at least a merit.", "merit"),
  )
  expect not Quotable(original).has(quote)
  expect Quotable(original).has(original)
}

expect Quotable("Write up to 500 words or 500 words.").has("500 words")
expect Quotable("The maximum length for Part 1 is 500 words.").has("Part 1")
expect Quotable("Keep quotes to a minimum. Cite them.").has(each("Cite them.", "Keep quotes"))

// Each is what stands before a value, the value, and what stands after it.
const limited: List<(Str, Str, Str)> = [
  ("", "500 words", ""),
  ("at least ", "500 words", ""),
  ("max. ", "500 words", ""),
  ("", "500 words", " or fewer"),
  ("300 to ", "500 words", ""),
  ("", "3 May", ""),
  ("before ", "3 May", ""),
  ("", "3 May", " onwards"),
  ("", "3 May", " 2028"),
  ("", "5 mg", ""),
  ("", "5 mg", " per ml"),
]

type Picks = List<u8> where it.size <= 8

test "a value can be quoted just when it's whole, whatever the other sentences say" (picks: Picks) {
  rows = picks.map(pick => limited[pick % limited.size])
  topics = ["art", "law", "war", "tea", "oil", "ice", "jam", "ink"]
  sentences = List.filled_by(rows.size, at => {
    (ahead, value, behind) = rows[at]
    "For {topics[at]}, take {ahead}{value}{behind} for {topics[at]}."
  })

  original = Quotable(sentences.join(each(" ", "\n")))
  for at, (ahead, value, behind) in rows {
    expect original.has(sentences[at])
    expect original.has("{value}{behind} for {topics[at]}") == (ahead == "")
    expect original.has("{topics[at]}, take {ahead}{value}") == (behind == "")
  }
}

test "no quote that a text has is too long to be looked for" (text: Text) {
  quotes: List<Text> = [text, "**{text}**", "{text} more"]
  original = Quotable(text)
  expect original.among(quotes) == quotes.filter(it => original.has(it))
}
