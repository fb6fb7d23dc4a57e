import ./marks

fn fact_set(text: Str) -> Set<Fact> { Set.of(facts_in(text).keys()) }

expect facts_in("Write at least 1,500 words by 12 March, unless you're ill.")
    .map((_, usage) => usage.words)
  == ["at least 1,500 words", "by", "12 March", "unless"]

expect facts_in("Write about whales.").is_empty()

test "wordings that ask for the same have the same facts" {
  (original, plain) = each(
    ("Cite a minimum of five sources.", "Use 5 sources or more."),
    ("Cite 5 or more academic sources.", "Use at least five sources."),
    (
      "The maximum length for Part 1 is two thousand words.",
      "For part one, write up to 2000 words.",
    ),
    ("Write 1,500–2,000 words.", "Write between 1500 and 2000 words."),
    ("Write 3 to 5 pages.", "Write at least 3 pages. Write at most 5 pages."),
    ("Submit prior to 17:00 on 2027-03-12.", "Hand it in before Friday 12 March 2027 at 5pm."),
    ("Read chapters 3 and 4, and pp. 10-20.", "Read chapter 3, chapter 4 and page 10 to page 20."),
    ("Write two 500-word essays, each typed.", "Write 2 essays. Make each one 500 words."),
    ("Write 2 or more 500-word essays.", "Write at least 2 essays of 500 words."),
    ("Keep to a 10-slide limit.", "Use at most 10 slides or fewer."),
    ("Come Monday or later, Friday or earlier.", "Come from Monday. Come by Friday."),
    ("Read Parts I, II and III.", "Read parts 1, 2 and 3."),
    ("Read Parts II to IV.", "Read part 2 to part 4."),
    ("Do Section A, B or C.", "Do Section A, Section B or Section C."),
    ("See Appendices A and B.", "See Appendix A and Appendix B."),
    ("Read part I carefully.", "Read Part 1."),
    ("Use 5 mg or less per ml.", "Use at most 5 mg of salt per ml."),
    ("Run it twice.", "Run it 2 times."),
    ("Submit no later than noon.", "Hand it in by 12pm."),
    ("Wikipedia is prohibited.", "Don’t use Wikipedia."),
    ("Attend unless excused.", "Come to class, except when you are excused."),
  )
  expect fact_set(original) == fact_set(plain)
}

test "wordings that ask for different things have different facts" {
  (original, plain) = each(
    ("Attend unless excused.", "Attend if excused."),
    ("Use at least 5 sources.", "Use more than 5 sources."),
    ("Use at least 5 sources.", "Use 5 sources."),
    ("Write 5 or more pages.", "Write 5 or more paragraphs."),
    ("Use at least 3 pages and at most 5 pages.", "Use at most 3 pages and at least 5 pages."),
    ("Submit before 12 March.", "Submit by 12 March."),
    ("Read it before the seminar.", "Read it after the seminar."),
    ("Write 500 words, excluding references.", "Write 500 words, including references."),
    ("You lose 5% per day.", "You lose 5% per week."),
    ("Read pages 10-20.", "Read pages 10 and 20."),
    ("It's due on the first Monday in March.", "It's due on a Monday in March."),
    ("It's due on the last Monday in March.", "It's due on a Monday in March."),
    ("Submit at the start of week 7.", "Submit at the end of week 7."),
    ("Submit next Friday.", "Submit this Friday."),
    ("Submit next week.", "Submit next month."),
    ("Come on Friday morning.", "Come on Friday evening."),
    ("Do the first Section A question.", "Do the first Section B question."),
    ("Use 1,5 mg/ml.", "Use 1,5 mg/l."),
    ("Use 5 mg per day per kg.", "Use 5 mg per day per g."),
    ("Use 5 mg of B12 per ml.", "Use 5 mg of B6 per ml."),
    ("Give each section 5 square metres.", "Give each section 5 cubic metres."),
    ("Keep quotes to a minimum.", "Keep quotes."),
  )
  expect fact_set(original) != fact_set(plain)
}

// Each of these has the words of a limit, which don't belong to the value before them.
test "a limit isn't given to the wrong value" {
  (original, plain) = each(
    ("Send 5 pages at least two days early.", "At least 2 days early, send 5 pages."),
    ("Send 2 drafts at least a week apart.", "At least a week apart, send 2 drafts."),
    ("Send 2 drafts a week or more before it.", "At least a week before it, send 2 drafts."),
    ("Get 2 passes with merit or above.", "Get merit or above in 2 passes."),
    ("Use 5 slides or more than 900 words.", "Use more than 900 words or 5 slides."),
    ("Write 500 words on old or more recent art.", "On old or new art, write 500 words."),
    ("Put 2 labels on or under the chart.", "On or beneath the chart, put 2 labels."),
    ("Put 2 labels above or below.", "Above or beneath it, put 2 labels."),
    ("Give 3 tests showing maximum speed.", "Show maximum speed. Give 3 tests."),
    ("Give 3 causes of the solar maximum.", "Look at the solar maximum. Give 3 causes."),
    ("Say how 3 factors limit the growth.", "Say how 3 factors slow the growth."),
    ("Use 10 slides + notes.", "Use 10 slides and notes."),
    ("Write 2 essays (maximum: 500 words).", "Write 2 essays of up to 500 words."),
    ("Don't go over the 500-word limit.", "Don't go over 500 words."),
  )
  expect fact_set(original) == fact_set(plain)
}

test "a range, a source or an idiom sets no limit on a time" {
  (original, plain) = each(
    ("Come from 9am to 5pm.", "Come between 9am and 5pm."),
    ("Cover from 2015 to 2020.", "Cover 2015-2020."),
    ("Come from March 10 to 20.", "Come March 10-20."),
    ("Come from 9am on Monday to 5pm on Friday.", "Come 9am on Monday to 5pm on Friday."),
    ("Come from Monday morning till Friday.", "Come Monday morning through Friday."),
    ("Write from 1500 to 2000 words.", "Write 1,500-2,000 words."),
    ("Get replies from 2000 local students.", "Ask 2,000 students."),
    ("Quote from the 2015 report.", "Quote the 2015 report."),
    ("Quote from chapter 3.", "Quote chapter 3."),
    ("Since 5 sources is a lot, start soon.", "5 sources is a lot, so start soon."),
    ("Start sooner or later.", "Start now or then."),
    ("Come on 3 May or after the exam.", "Come after the exam or on 3 May."),
  )
  expect fact_set(original) == fact_set(plain)
}

expect fact_set("Use work since 2015 written in English.")
  == fact_set("Use work written in English from 2015 onwards.")

test "a letter that names no part is passed over" {
  (original, plain) = each(
    ("Answer the question I set.", "Answer my question."),
    ("Pick from topics I have listed.", "Pick from my topics."),
    ("For Section B, I will help.", "For Section B, ask me."),
    ("Answer the question(s).", "Answer."),
    ("Send the assignment via email.", "Email it."),
    ("Add a figure e.g. a map.", "Add a map."),
    ("Plan a talk.", "Get set to talk."),
    ("Find P(A).", "Find the odds."),
    ("End the section. A table helps.", "End it with a table."),
    ("(a) Read Section B and (b) write.", "Read Section B. Write."),
    ("See Figure 1 - B cells.", "See Figure 1."),
    ("Lecture 5p.m. today.", "Come at 17:00 today."),
    ("Give each group 5g.", "Give each of them 5 grams."),
  )
  expect fact_set(original) == fact_set(plain)
}

const pieces: List<Text> = [
  "1", "2", "12", "30", "2027", "1,500", "2.5", "1/2", "17:30", "25/03/2027", "3rd", "A4", "-", ",",
  ".", "£", "%", "pm", "noon", "March", "Friday", "hours", "minutes", "pages", "chapter", "graphs",
  "to", "and", "between", "a", "half", "hundred", "of", "the", "at least", "or more", "before",
  "from", "since", "or later", "or earlier", "maximum", "Part", "II", "B", "(a)", "square", "mg",
  "per", "/", "m²", "page", "short", "mile", "second", "N", "m", "A", "·", "⁻¹", "^", "(", "min",
]

test "a figure is never passed over, whatever is around it" (before: [u8], after: [u8]) {
  (left, right) = (jumble(before), jumble(after))
  expect fact_set("{left} 19 {right}") != fact_set("{left} 23 {right}")
}

fn jumble(picks: [u8]) -> Text { picks.map(pick => pieces[pick % pieces.size]).join(" ") }

test "any text can be read, and each fact is quoted from it" (text: Text, picks: [u8]) {
  whole = text + jumble(picks).replace(" ", "")
  plain = tokens.unwrapped(marks.removed(whole))
  for _, usage in facts_in(whole) { expect plain.contains(usage.words) }
}
