// How a text is wrapped, or put in bold, makes no difference to what may be published. A mark that
// would show it backwards does.
import server/scenarios
import ../assignment { Term }
import ../college { findings_at, member, publish, set_reworded }
import ../edition { approve }
import ../main { with_server }
import ../verdicts { can_publish, can_quote, linked, meaning, reworded, verdict }

test "a wrapped line hides no limit" {
  length = "Write up to{each("\n", "\r\n")}500 words."
  expect verdict(length, "Write 500 words.") == :needs_sign_off
  expect verdict(length, "Write up to 500 words.") == :clean
  expect not can_quote(length, "500 words.")
  expect can_quote(length, "Write up to 500 words.")
}

test "a wrapped line hides no range, part, date or sign" {
  (original, faithful, wrong) = each(
    ("Answer questions 1 to\n5.", "Answer questions 1 to 5.", "Answer question 1 and 5."),
    ("Write over\n500 words.", "Write over 500 words.", "Write under\n500 words."),
    ("Answer Section\nA.", "Answer Section A.", "Answer Section\nB."),
    ("Submit by 3\nMay.", "Submit by 3 May.", "Submit by 4\nMay."),
    ("Chill to\n-20 °C.", "Chill to -20 °C.", "Chill to 20 °C."),
  )
  expect verdict(original, faithful) == :clean
  expect verdict(original, wrong) == :refused
}

test "a blank line, a complete line and an item of a list still stand apart" {
  expect verdict("Due 3 May\n2000 words", "It is due 3 May. Write 2,000 words.") == :clean
  expect can_quote("Due 3 May\n2000 words", each("Due 3 May", "2000 words"))
  expect verdict("Bring:\n- 20 samples", "Bring 20 samples.") == :clean
  count = each("500", "five hundred")
  expect verdict("Look it over\n\n{count} words are needed.", "Check it. 500 words are needed.")
    == :clean
}

// These come from how people write, and have each kind of value, limit and label.
const sentences: List<Str> = """
  Write up to 500 words on Hamlet.
  Write over 1,500 words but under 2,000 words.
  Use no more than 10 slides. Then rest.
  Write nearly 500 words, or c. 3 pages.
  The maximum length for Part 1 is 2,000 words.
  For Part 1 write at least 500 words.
  For essay 1 write at most 500 words.
  Each of the 3 parts needs at least 500 words.
  Word limit: 2,000 words
  Maximum length 500 words
  Write min. 500 words and max. 900 words.
  Write 2 essays (max. 500 words).
  Write 2 essays, at least 500 words each.
  Use 10 slides (maximum) and 5 sources or more.
  Send 2 drafts at least 3 days before the exam.
  Use ≤ 500 words, or 400 words ± 10 %.
  Write two 500-word essays in five (5) days.
  Cite at least 5 Harvard references.
  Cite 3 recent UK Supreme Court cases or more.
  Cite 5 or more JSTOR articles.
  Write between 1,500 and 2,000 words.
  Write 1,500– 2,000 words.
  Answer questions 1 to 5. Then stop.
  Answer Section A. Then answer Part II.
  Answer Section A first, and read part I carefully.
  Do Sections A, B and C of Act 2.
  Do question 2 (a) and (b) today.
  Read chapters 3 and 4, p. 12 and pp. 20 to 30 of the notes.
  Do the Week 3 readings.
  Section A covers the war.
  Do Section A. Then do Section B.
  Part 1 needs a plan.
  Get at least a grade B or above.
  Submit by 3 May 2027 via Moodle.
  Submit by May 3, 2027 at 5 PM.
  Submit by 3 May 5pm GMT.
  Submit before Friday 12 March 2027.
  Submit before Friday 3 May.
  Submit before 5pm Friday, or after 9am on Monday.
  Submit at 5pm Hong Kong time.
  Submit by Sept. 3 at the latest.
  Submit before Fri. 12 Mar. 2027 at 5pm.
  The deadline is 17:00 (ET) on 3 May.
  Work from 3 May to 9 May.
  Work 3 May –9 May.
  Work from Monday until 5pm next Friday.
  Use sources published since 2015.
  Start in early March, after the end of Spring 2027.
  Submit 1 essay next Friday, starting Monday.
  Start after the previous Friday and stop before the last Monday in May.
  Work between early March and the end of Week 3.
  Talk for 1 hour 30 minutes.
  Chill to -20 °C and then to -80 °C.
  Use -20 degrees Celsius.
  Temperature: -20 °C
  Apply 5 N m to 20 mg per L.
  Upload at most 5 MB, and pay USD 5 or £ 4.
  WRITE UP TO 500 WORDS BY 3 MAY.
  USE 10 SLIDES OR FEWER.
  """.lines()

test "a sentence means the same wherever it's wrapped" {
  line_break = each("\n", " \r\n  ")
  expect sentences.flat_map(sentence => {
    words = sentence.words().list()
    List
      .filled_by(words.size, at => words[..at].join(" ") + line_break + words[at..].join(" "))
      .filter(it => meaning(it) != meaning(sentence))
  }) == []
}

test "a sentence means the same however often it's wrapped" (breaks: [Bool; 16]) {
  for sentence in sentences {
    var wrapped = ""
    for at, word in sentence.words().list() {
      wrapped.add(word + if breaks[at] { "\n" } else { " " })
    }

    expect (wrapped, meaning(wrapped)) == (wrapped, meaning(sentence))
  }
}

const complete_lines: List<Str> = """
  Due 3 May
  Due in May
  Submit before 3 May
  9 June: the talk
  May 5 is the exam
  Friday 7 June
  Week 3
  2000 words
  1500-2000 words
  2000 survey responses
  20 samples
  1 essay
  500 words max
  5 sources minimum
  10 slides or fewer
  10 slides maximum
  1 slide max
  Keep quotes to a minimum
  Exam: 2 hours
  10 minutes reading time
  Maximum: 3 pages
  Length: 500
  Sources: 5
  Marks are given for style
  Essay 2
  Essay Question
  Work in groups of 4
  Groups of up to 4
  Submit essays online
  Write a page
  Read the chapter
  Read chapter 3
  Answer all questions
  A table helps here
  I will mark it
  £5 fee
  """.lines()

test "lines that are each complete mean what they do alone" {
  pairs = complete_lines.flat_map(first => complete_lines.map(next => "{first}\n{next}"))
  expect pairs.filter(it => meaning(it) != meaning(it.replace("\n", "\n\n"))) == []
}

test "no limit or label reaches over a blank line, or into an item of a list" {
  (one, two) = each(
    ("\n", "\n"),
    (" \r\n", "\t\n"),
    ("- ", "- "),
    ("– ", "– "),
    ("* ", "* "),
    ("• ", "• "),
    ("1. ", "2. "),
    ("9) ", "10) "),
    ("(1) ", "(2) "),
    ("(a) ", "(b) "),
    ("(i) ", "(ii) "),
    ("A. ", "B. "),
    ("I. ", "II. "),
  )
  line = each("Look it over", "Questions", "Do question 2", "Due in May", "Keep to a minimum:")
  list = "{line}\n{one}20 samples to look over\n{two}500 words"
  expect meaning(list) == meaning(list.replace("\n", "\n\n"))
  expect can_quote(list, each("20 samples", "500 words"))
}

test "a dash that touches its number is a minus sign, unless it's plainly a bullet" {
  expect verdict("Temperature\n-20 °C", "Keep it at -20 °C.") == :clean
  expect verdict("Bring:\n-20 samples", "Bring 20 samples.") == :clean
  expect verdict("Bring:\n-20 ml of oil\n-5 g of salt", "Bring 20 ml of oil and 5 g of salt.")
    == :clean
}

test "a quote may be wrapped in other places, but its values have to read the same" {
  expect can_quote("Read\nHamlet by 3 May.", "Read Hamlet by\n3 May.")
  expect can_quote("Steps\n1. Read it\n2. Send it", each("Steps\n1. Read it", "it\n2. Send it"))
  expect not can_quote("Look it over\n\n500 words", "Look it over 500 words")
  expect not can_quote("Length: 500\nSources: 5", "Length: 500 Sources: 5")
}

const layout_pieces: List<Str> = [
  "\n", "\n", "\n", " ", "-", "(", ")", ".", ":", "1", "2", "2027", "May", "Section", "A", "Words",
  "UK", "Cite", "max", "5pm", "to", "*", "**", "_", "'", "\"",
]

test "a text can be quoted whole, however it's laid out" (picks: [u8]) {
  text = "Note "
    + picks.first_items(100).map(it => layout_pieces[it % layout_pieces.size]).join(each(" ", ""))
  expect can_quote(text, text)
  expect verdict(text.first_bytes(500), text.first_bytes(500)) is :clean | :warned
}

test "bold marks hide no limit" {
  length = each("Write up to **500 words**.", "Write **up to** _500_ words.")
  expect verdict(length, "Write up to 500 words.") == :clean
  expect verdict(length, "Write 500 words.") == :needs_sign_off
  expect not can_quote(length, "500 words")
}

test "marks hide no part, sign or direction" {
  (original, faithful, wrong) = each(
    ("Answer Section ‘A’.", "Answer Section A.", "Answer Section ‘B’."),
    ("Store it at **-20 °C**.", "Store it at -20 °C.", "Store it at 20 °C."),
    ("Submit before **3 May**.", "Submit before 3 May.", "Submit after **3 May**."),
  )
  expect verdict(original, faithful) == :clean
  expect verdict(original, wrong) == :refused
}

const marks: List<(Str, Str)> = [
  ("**", "**"),
  ("*", "*"),
  ("__", "__"),
  ("_", "_"),
  ("\"", "\""),
  ("'", "'"),
  ("“", "”"),
  ("‘", "’"),
  ("«", "»"),
  ("***", "***"),
  ("**‘", "’**"),
]

// The sentence with these marks around each run of its words in turn.
fn marked_runs(sentence: Str, opening: Str, closing: Str) -> List<Text> {
  words = sentence.words().list()
  var found = List<Text>()
  for start in 0..words.size {
    for end in start + 1..=words.size {
      run = words[start..end].join(" ")
      inner = run.trim_suffix(".").trim_suffix(",")
      marked = "{opening}{inner}{closing}{run[inner.size..]}"
      found.push("{words[..start].join(" ")} {marked} {words[end..].join(" ")}")
    }
  }

  found
}

test "a sentence means the same whichever of its words have marks around them" {
  (opening, closing) = each(marks)
  expect sentences.flat_map(sentence => {
    plain = meaning(sentence)
    marked_runs(sentence, opening, closing).filter(it => meaning(it) != plain)
  }) == []
}

test "a sentence means the same with marks around part of a word" {
  (opening, closing) = each(marks[..4])
  text = each(
    "by <5>pm on the <3>rd of May",
    "by 5<pm> on <3>/5/2027",
    "up to £<5> or <20>% of a <500>-word essay",
    "question 2<(a)> at -<20> °<C>",
    "under 1,<500> words",
  )
  expect meaning(text.replace("<", opening).replace(">", closing))
    == meaning(text.replace("<", "").replace(">", ""))
}

test "a sentence means the same when it has both marks and line breaks" (picks: [(u8, Bool); 16]) {
  for sentence in sentences {
    var text = ""
    for at, word in sentence.words().list() {
      (pick, is_wrapped) = picks[at]
      (opening, closing) = marks.get(pick % 16) else ("", "")
      text.add("{opening}{word}{closing}{if is_wrapped { "\n" } else { " " }}")
    }

    expect (text, meaning(text)) == (text, meaning(sentence))
  }
}

test "a quote needn't have the original's marks, and can't leave off a limit behind them" {
  (opening, closing) = each(marks)
  original = "{opening}Note: read it.{closing} Write up to {opening}500 words{closing}."
  expect can_quote(original, each("up to 500 words", "up to {opening}500 words{closing}"))
  expect can_quote(original, "read it.{closing} Write")
  expect not can_quote(original, each("500 words", "{opening}500 words{closing}"))
}

test "a mark that means something stays" {
  (original, wrong) = each(
    ("Work out 2*3*4.", "Work out 234."),
    ("Work out 2**3 and 4**5.", "Work out 23 and 45."),
    ("Name it essay_1_2.", "Name it essay12."),
    ("Leave a 2\" margin and a 3\" gap.", "Leave 2 cm and a 3 cm gap."),
    ("Don't copy the students' work.", "Copy the students' work."),
  )
  expect verdict(original, wrong) is :needs_sign_off | :refused
  expect not can_quote("Leave a 2\" margin.", "Leave a 2' margin.")
}

test "a title or a saying that starts with \"A\" names no part" {
  (opening, closing) = each(marks)
  name = each("A good law is just", "A Doll’s House", "A Streetcar")
  expect verdict("Discuss the topic {opening}{name}{closing}.", "Discuss this: {name}.") == :clean
}

test "a student gets a passage as it was typed, with its breaks, marks and stops" with scenarios {
  with_server(() => {
    (ann, lee, sue) = (member("ann"), member("lee", "lecturer"), member("sue", "support"))
    typed = "Write up to\n**500 words** by Fri. 7 May."
    id = set_reworded(lee, sue, ["Write up to 500 words by Friday 7 May."], linked(typed))
    expect findings_at(lee, id) == []

    publish(lee, id)
    expect ann.get("/editions/{id}").text_at("parts.1.block.text") == typed
    expect ann.get("/editions/{id}/page").body.contains("<p>{typed}</p>")
  })
}

test "a hidden mark can't show a value backwards" {
  // A student sees "Read 12 pages."
  expect not can_publish("Read 21 pages.", "Read \u{202e}21\u{202c} pages.")
}

type Spot = title | passage | term_name | explanation

test "a mark that runs right to left holds an edition back, wherever a student would meet it" {
  (mark, is_harmless) = each(
    ("\u{61c}", false),
    ("\u{200f}", false),
    ("\u{202b}", false),
    ("\u{202e}", false),
    ("\u{2067}", false),
    ("\u{2068}", false),
    ("\u{200e}", true),
    ("\u{ad}", true),
  )
  var assignment = reworded("Add a rubric.", "Add a rubric.")
  assignment.list_term(Term { name: "rubric", explanation: "A guide." })
  match each(Spot.all) {
    :title => assignment.draft.title = "{mark}Essay"
    :passage => assignment.draft.passages[0].text = "Add {mark}a rubric."
    :term_name => assignment.terms[0].name = "rub{mark}ric"
    :explanation => assignment.terms[0].explanation = "A guide.{mark}"
  }

  expect (approve(assignment, Moment.epoch()) is not none) == is_harmless
}
