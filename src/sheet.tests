import ./assignment { Passage, Term }

test "the page closes a known word's explanation, and escapes what staff wrote" {
  listed = [
    Term { name: "Mean", explanation: "The average." },
    Term { name: "p-value", explanation: "The odds of luck." },
  ]
  blocks =
    layout.lay_out("Q&A", [Passage { text: "Give the mean if the p-value is <0.05." }], listed)
  page = as_page("Q&A", for_reader(blocks, Set<Text>.of(["mean"]))).text()
  expect page.contains(
    "<h1>Q&amp;A</h1>"
      + "<details ><summary>Mean</summary><p>The average.</p></details>"
      + "<details open=\"\"><summary>p-value</summary><p>The odds of luck.</p></details>"
      + "<p>Give the mean if the p-value is &lt;0.05.</p>"
  )
}

type Kind = passage | known_term | new_term

test "the page has every part in order, and closes just the known words" (kinds: [Kind]) {
  var blocks: List<Block> = [], expected = ""
  for at, kind in kinds {
    (term, text) = (if kind is :known_term { "Mean" } else { "mode" }, "<{at}>")
    if kind is :passage {
      blocks.push(:passage(Passage { text }))
      expected.add("<p>&lt;{at}&gt;</p>")
    } else {
      blocks.push(:explanation(layout.Explanation { term, text }))
      opening = if kind is :known_term { "<details >" } else { "<details open=\"\">" }
      expected.add("{opening}<summary>{term}</summary><p>&lt;{at}&gt;</p></details>")
    }
  }

  page = as_page("Essay", for_reader(blocks, Set<Text>.of(["mean"]))).text()
  expect page.ends_with("<main>{expected}</main></html>")
}
