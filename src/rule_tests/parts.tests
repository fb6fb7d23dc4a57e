// A part that a student is to read or answer stays the same, however it's named.
import ../verdicts { can_publish, fill, first_mistake }

test "a part that's named by a letter or a numeral is kept" {
  expect not can_publish("Answer Section A.", each("Answer Section B.", "Answer the questions."))
  expect can_publish("Read Part II.", "Read part 2.")
  expect not can_publish("Read Part II.", "Read Part III.")
  expect can_publish("Answer question 2(a).", "Do question 2a.")
  expect not can_publish("Answer question 2(a).", "Do question 2(b).")
  expect can_publish("Give each section a heading.", "Add headings.")
}

// Each list has the ways to write one part's name.
const part_names: List<List<Str>> = [
  ["A"],
  ["B"],
  ["C"],
  ["L"],
  ["100"],
  ["50"],
  ["I", "1"],
  ["II", "2"],
  ["IV", "4"],
  ["V", "5"],
  ["VI", "6"],
  ["X", "10"],
  ["XIX", "19"],
  ["IIX"],
  ["VIII", "8"],
  ["2(a)", "2a", "2 (a)", "II(a)", "IIa"],
  ["2(b)", "2b"],
  ["2(b)(i)", "2b(i)"],
  ["2(b)(ii)"],
]

const part_frames: List<Str> = [
  "Answer Section _.",
  "Do part _ in full.",
  "Question _ is for everyone.",
  "See Appendix _",
  "Answer questions G and _.",
  "Answer Part G or _.",
  "Answer Parts G, H and _.",
  "Read Act _.",
  "Read chapters XX-_.",
  "Take Option _, then stop.",
]

test "a part matches only the other ways to write its name" {
  (frame, first) = (each(part_frames), each(0..part_names.size))
  names = List.filled_by(5, at => part_names[(first + at) % part_names.size])
  expect first_mistake(names.map(it => fill(frame, it))) is none
}

test "a bracketed letter is kept with its number, even where that isn't repeated or labelled" {
  expect first_mistake([
    ["Do questions 2(a) and (b).", "Do questions 2a and 2b.", "Do question 2a and question 2(b)."],
    ["Do questions 2(a) and (c).", "Do question 2(a) and 2(c)."],
    ["Do part (a).", "Do Part A."],
    ["Do part (b)."],
    ["Do 2(a).", "Do 2a."],
    ["Do 2(b).", "Do 2b."],
    ["Do Q2(a).", "Do Q2a."],
    ["Do Q2(b)."],
  ]) is none
}

test "a part in lower case, a grade and a plan are kept" {
  expect not can_publish("Answer section b.", "Answer section c.")
  expect not can_publish("Get at least a grade B.", "Get at least a grade C.")
  expect not can_publish("Get a grade B and above.", "Get a grade B.")
  expect not can_publish("Read sections 3.1 and 3.10.", "Read sections 3.1 and 3.1.")
}

test "a part is kept whatever its case, its label or its place in a list" {
  (frame, names) = each(
    ("Answer section _.", "B, b|C, c|II, ii, 2|III, iii, 3|IV, iv, 4|A"),
    ("Do part _ in full.", "B, b|C, c|II, ii, 2|III, iii, 3|IX, ix, 9"),
    ("Do parts b and _.", "C, c|D, d"),
    ("Get at least a grade _.", "A|B|C|D"),
    ("Get a grade _ or above.", "A|B|C|D"),
    ("Follow Plan _.", "A|B|C"),
    ("Answer _.", "(a)|(b)|(ii)|(iii)"),
    ("Read sections 3.2 and _.", "3.1|3.10|3.100"),
    ("Use version _.", "3.1|3.10"),
  )
  expect first_mistake(names.split('|').map(same => fill(frame, same.split_text(", ").list())))
    is none
}
