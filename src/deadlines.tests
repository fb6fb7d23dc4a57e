// A deadline keeps its month and its direction, however it's written.
import ./verdicts { can_quote, verdict }

test "a deadline in words can't be turned around" {
  (original, wrong) = each(
    ("Submit by the end of term.", "Submit from the end of term."),
    (
      "Start after the end of March and submit before the end of May.",
      "Start before the end of March and submit after the end of May.",
    ),
    (
      "Start after next Monday and submit before next Friday.",
      "Start before next Monday and submit after next Friday.",
    ),
    (
      "Start in early March and submit in late May.",
      "Start in late March and submit in early May.",
    ),
    ("Submit 2 days before the exam.", "Submit 2 days after the exam."),
  )
  expect verdict(original, wrong) == :refused
}

test "but it may be put in other words" {
  expect verdict(
    "Start after the end of March and submit before the end of May.",
    "Start after the end of March. Hand it in before the end of May.",
  ) == :clean

  term = "Submit by the end of term."
  expect verdict(term, "Hand it in by the end of term.") == :clean
  expect verdict(term, "Do not hand it in after the end of term.") == :needs_sign_off
}
