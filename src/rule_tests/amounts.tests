// An amount keeps its number, even where that's an "a" or is shared by both ends of a range.
import ../text/facts { facts_in }
import ../verdicts { can_publish, fill, findings_for, first_mistake }

test "both ends of a range share its thousand" {
  length = "Write between two and three thousand words."
  expect not can_publish(length, "Write 2 to 3,000 words.")
  expect can_publish(length, "Write 2,000 to 3,000 words.")
}

test "a range or a choice in words has the values that it has in figures" {
  frame =
    each("Use _ to # words.", "Use between _ and # slides.", "Use _ or # days.", "Use £_ to £#.")
  (word, scale) = each(
    ("dozen", 12),
    ("hundred", 100),
    ("thousand", 1_000),
    ("hundred thousand", 100_000),
    ("million", 1_000_000),
    ("trillion", 1_000_000_000_000),
  )
  meanings: List<List<(Text, Text)>> = [
    [("two", "three {word}"), ("two {word}", "three {word}"), ("{2 * scale}", "{3 * scale}")],
    [("2", "{3 * scale}")],
    [("2", "3")],

    // With the scale, this range would run backwards.
    [("500", "one {word}"), ("500", "{scale}")],
  ]
  expect first_mistake(
    meanings.map(pairs => pairs.map(it => frame.replace("_", it.0).replace("#", it.1)))
  ) is none
}

test "a page can't become a paragraph" {
  page = "Write a page on your method."
  expect not can_publish(page, "Write a paragraph on your method.")
  expect findings_for(page, "Write a paragraph on your method.")
    == ["lost: a page", "made_up: a paragraph"]
  expect findings_for(page, "Write about your method.") == ["lost: a page"]
  expect findings_for(page, "Write 1 page on your method.") == []
  expect can_publish("Write one page.", "Write a page.")

  short = "Write at most a short paragraph."
  expect can_publish(short, "Write up to 1 paragraph.")
  expect not can_publish(short, "Write at most a short sentence.")
  expect can_publish("Write a page and a half.", "Write 1.5 pages.")
  expect not can_publish("Walk a mile.", "Walk a kilometre.")

  expect can_publish("Add a page number.", "Number the pages.")
  expect can_publish("Write 300 words per page.", "Write 300 words a page.")
  expect can_publish("Write an essay.", "Write a piece.")
}

// Each is one amount, with its article, and its plural.
const amounts: List<(Str, Str)> = [
  ("a page", "pages"),
  ("a paragraph", "paragraphs"),
  ("a sentence", "sentences"),
  ("a slide", "slides"),
  ("a mile", "miles"),
  ("a nautical mile", "nautical miles"),
  ("a square mile", "square miles"),
  ("a kilometre", "km"),
  ("a micrometre", "micrometres"),
  ("an inch", "inches"),
  ("a foot", "feet"),
  ("a kg", "kilograms"),
  ("an ounce", "ounces"),
  ("a litre", "litres"),
  ("a gram per litre", "g/l"),
  ("a kilowatt", "kilowatts"),
  ("a kilowatt hour", "kilowatt hours"),
  ("a pound", "pounds"),
  ("a degree", "degrees"),
  ("a percentage point", "percentage points"),
  ("an hour", "hours"),
]

const amount_frames: List<Str> = [
  "Do _.",
  "_ is enough.",
  "Do _ on your method.",
  "Do _ explaining your method.",
  "Do _ covering: aims and methods.",
  "Do _ based on it.",
  "Do _ like mine.",
  "Do _ next week.",
  "Do _ two days before it.",
  "Make it _ long.",
  "Make 2 rods _ wide.",
  "Do 2 parts (_ each).",
  "Do 500 words and _.",
  "For task 1 do _.",
  "For essay 1 write _.",
  "In 2027 write _.",
  "For 10 marks give readers _.",
  "Give each of the 3 topics _.",
]

test "\"a\" is 1 of an amount, and no other number or amount, wherever it stands" {
  (frame, first) = (each(amount_frames), each(0..amounts.size))
  (one, many) = amounts[first]
  name = one.cut(' ').1 else panic("it has an article")
  expect first_mistake([
    fill(frame, [one, "one {name}", "1 {name}"]),
    fill(frame, ["2 {many}"]),
    fill(frame, [amounts[(first + 1) % amounts.size].0]),
    fill(frame, ["it"]),
  ]) is none
}

test "\"a\" still counts across a description, and with a half" {
  (name, described) = (
    each("page", "paragraph", "sentence", "slide", "mile", "litre", "hour"),
    each("short", "very short", "detailed", "clear, concise", "neatly typed", "full", "*full*"),
  )
  expect first_mistake([
    fill("Do _ {name}.", ["a", "a {described}", "one {described}"]),
    fill("Do _.", ["a {name} and a half", "a {described} {name} and a half", "1.5 {name}s"]),
    ["Do half a {name}.", "Do 0.5 {name}s."],
    ["Do a {described} essay."],
  ]) is none
}

test "a limit stays with \"a\" as it does with 1" {
  (name, frame) = (
    each("page", "short paragraph", "mile"),
    each("Use _.", "Write 2 essays (_).", "Write 500 words, _."),
  )
  meanings: List<List<Str>> = [
    ["#"],
    ["at least #", "a minimum of #", "min. #", "# or more", "# minimum"],
    ["at most #", "up to #", "max. #", "no more than #", "# or less", "# max."],
    ["under #", "less than #"],
    ["about #", "# or so"],
  ]
  expect first_mistake(meanings.map(same => {
    fill(frame, same).flat_map(text => ["a", "1"].map(one => text.replace("#", "{one} {name}")))
  })) is none
}

test "nothing else is counted by its \"a\"" {
  text = each(
    "Write an essay.",
    "Add a word, a source, a mark and a person.",
    "Draw a diagram, a histogram and a perimeter.",
    "Write a program with a parameter.",
    "Make a point.",
    "Show a degree of care.",
    "Draw an L.",
    "Add a page number and a paragraph heading.",
    "Make a slide deck.",
    "Give a sentence-level analysis.",
    "Add a title page.",
    "Use a metre rule and a £ sign.",
  )
  expect facts_in(text).is_empty()
}

test "what follows \"a\" keeps its own meaning" {
  (original, plain) = each(
    ("Write a second draft.", "Write the 2nd draft."),
    ("Write a second, longer draft.", "Write the 2nd draft."),
    ("Write a second 500-word essay.", "Write the 2nd essay in 500 words."),
    ("Wait a second.", "Wait 1 second."),
    ("Pay a £5 fee.", "Pay 5 pounds."),
    ("Find a page 3 story.", "Find a story on page 3."),
    ("Write a paragraph 200-300 words long.", "Write 1 paragraph of 200 to 300 words."),
    ("Keep to a page limit of 5.", "Keep to at most 5."),
    ("Write a min. of 5 pages.", "Write at least 5 pages."),
    ("Write a daily paragraph.", "Write 1 paragraph each day."),
    ("Write a recommended page.", "You should write 1 page."),
  )
  expect findings_for(original, plain).filter(it => not it.starts_with("reordered")) == []
}

test "a rate isn't an amount of its own" {
  quantity = each(
    "300 words",
    "200 to 300 words",
    "300 words or fewer",
    "300 words maximum",
    "300 words of prose",
    "3 bullet points",
    "two photos",
    "one idea",
    "a sentence",
    "£5",
    "45p",
  )
  name = each("page", "slide", "typed page", "mile")
  expect facts_in("Use {quantity} a {name}.").keys() == facts_in("Use {quantity}.").keys()
}
