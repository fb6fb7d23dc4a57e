// A word such as "not", "unless" or "both" can't go unnoticed.
import ../assignment { Draft, Passage, Term }
import ../edition { approve }
import ../verdicts {
  can_publish, drafted, fill, findings_for, findings_in, first_mistake, linked, reworded, set_as,
}

test "a ban can't be dropped, however it's typed or worded" {
  expect not can_publish("Don\u{2bc}t use AI.", "Use AI.")
  expect not can_publish("Refrain from using AI.", "Use AI.")
  expect not can_publish("Write 500 words, exclusive of notes.", "Write 500 words with notes.")
}

const apostrophes: List<Str> = ["'", "’", "‘", "\u{2bc}", "\u{b4}", "`", "\u{2032}", "\u{ff07}"]

test "an apostrophe's style hides neither a ban nor a term" {
  mark = each(apostrophes)
  ban = "{each("Don", "You mustn", "You can")}{mark}t use AI."
  expect can_publish(ban, "Do not use AI.") and not can_publish(ban, "Use AI.")

  var assignment = reworded("Read it.", "Read the rubric{mark}s notes.")
  assignment.list_term(Term { name: "rubric" })
  expect approve(assignment, Moment.epoch()) is none
}

// These come from how people write, and not from the reader's tables.
test "each wording of a ban or an exception matches the plain one, and no other" {
  expect first_mistake([
    ["Use AI.", "Save your work.", "Use a bar chart."],
    fill("_ AI.", ["Do not use", "Dont use", "Refrain from", "Exclude", "Omit", "Leave out"])
      + fill("AI is _.", ["banned", "barred", "disallowed", "unacceptable", "ruled out"])
      + ["Count it exclusive of AI."],
    fill("Attend _ illness.", ["except for", "barring", "save for", "aside from", "excepting"])
      + fill("Attend _ ill.", ["unless", "save when", "save where"]),
  ]) is none
}

test "\"both\" and \"all\" can't vanish" {
  both = "Answer both questions."
  expect not can_publish(both, each("Answer a question.", "Answer all questions."))
  expect findings_for(both, "Answer a question.") == ["lost: both"]
  expect findings_for(both, "Answer all questions.") == ["lost: both", "word_added? all"]
  expect findings_for(both, "Do both questions.") == []
  expect findings_for("Answer all questions.", "Answer some questions.") == ["word_dropped? all"]
  expect findings_for("Read the poems.", "Read both poems.") == ["word_added? both"]
}

test "\"both\" and \"all\" match only themselves, wherever they stand" {
  frame = each(
    "Answer _ questions.",
    "_ of them are set.",
    "Read them _.",
    "Do _ the plan and the essay.",
    "Use 500 words for _ parts.",
    "Use 500 words or more in _.",
    "Send at least _ drafts by 3 May.",
    "Write a page on (_) poems.",
    "Do Section A, *_* parts.",
  )
  words = ["both", "all", "each", "some", "two"]
  (asked, said) = (each(words), each(words))
  found = findings_for(frame.replace("_", asked), frame.replace("_", said))
  expected: List<(Bool, Text)> = [
    (asked == "both", "lost: both"),
    (asked == "all", "word_dropped? all"),
    (said == "both", "word_added? both"),
    (said == "all", "word_added? all"),
  ]
  expect found.filter(it => it.ends_with(" both") or it.ends_with(" all"))
    == expected.filter(it => it.0 and asked != said).map(it => it.1)
}

test "a \"both\" that's said less often, or isn't marked, is a warning" {
  twice = "Read both poems and answer both questions."
  expect findings_for(twice, "Read both poems. Answer a question.") == ["said_less? both"]

  var assignment = set_as("Answer both questions. Bring all your notes.")
  assignment.mark("questions")
  assignment.rewrite(Draft { passages: [Passage { text: "Answer.", covers: [1] }] })
  expect findings_in(assignment) == ["unmarked? both"]
}

test "saying a thing less often is a warning" {
  bans = "Do not use Wikipedia and do not use AI tools."
  expect can_publish(bans, "Do not use Wikipedia. Use AI tools.")
  expect findings_for(bans, "Do not use Wikipedia. Use AI tools.") == ["said_less? not"]
  expect findings_in(
    drafted([bans], linked("Do not use Wikipedia.") + linked("Never use AI tools."))
  ) == []

  lengths = "Write 500 words on Hamlet and 500 words on Lear."
  expect can_publish(lengths, "Write 500 words on Hamlet and Lear.")
  expect findings_for(lengths, "Write 500 words on Hamlet and Lear.") == ["said_less? 500 words"]
}
