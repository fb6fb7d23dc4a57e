import ./assignment { Passage, Term }

test "the page closes a known word's explanation, and escapes what staff wrote" {
  listed = [
    Term { name: "Mean", explanation: "The average." },
    Term { name: "p-value", explanation: "The odds of luck." },
  ]
  blocks =
    layout.lay_out("Q&A", [Passage { text: "Give the mean if the p-value is <0.05." }], listed)
  page = as_page("Q&A", for_reader(blocks, Set<Text>.of(["mean"]))).text()
  expect page.contains(
    "<h1>Q&amp;A</h1>"
      + "<details ><summary>Mean</summary><p>The average.</p></details>"
      + "<details open=\"\"><summary>p-value</summary><p>The odds of luck.</p></details>"
      + "<p>Give the mean if the p-value is &lt;0.05.</p>"
  )
}
