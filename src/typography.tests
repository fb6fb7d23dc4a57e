// How a text is wrapped makes no difference to what may be published.
import ./verdicts { can_quote, verdict }

test "a wrapped line hides no limit" {
  length = "Write up to{each("\n", "\r\n")}500 words."
  expect verdict(length, "Write 500 words.") == :needs_sign_off
  expect verdict(length, "Write up to 500 words.") == :clean
  expect not can_quote(length, "500 words.")
  expect can_quote(length, "Write up to 500 words.")
}

test "a wrapped line hides no range, part, date or sign" {
  (original, faithful, wrong) = each(
    ("Answer questions 1 to\n5.", "Answer questions 1 to 5.", "Answer question 1 and 5."),
    ("Write over\n500 words.", "Write over 500 words.", "Write under\n500 words."),
    ("Answer Section\nA.", "Answer Section A.", "Answer Section\nB."),
    ("Submit by 3\nMay.", "Submit by 3 May.", "Submit by 4\nMay."),
    ("Chill to\n-20 °C.", "Chill to -20 °C.", "Chill to 20 °C."),
  )
  expect verdict(original, faithful) == :clean
  expect verdict(original, wrong) == :refused
}

test "a blank line, a complete line and an item of a list still stand apart" {
  expect verdict("Due 3 May\n2000 words", "It is due 3 May. Write 2,000 words.") == :clean
  expect can_quote("Due 3 May\n2000 words", each("Due 3 May", "2000 words"))
  expect verdict("Bring:\n- 20 samples", "Bring 20 samples.") == :clean
  expect verdict("Look it over\n\n500 words are needed.", "Check it. 500 words are needed.")
    == :clean
}
