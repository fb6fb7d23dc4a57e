fn spelled_out(tokens: Tokens) -> Text {
  List.filled_by(tokens.size(), at => tokens.text(at)).join("|")
}

test "marks go before a text is split, and stops before its breaks are judged" {
  expect spelled_out(prepare("Write 1,**500**\n*good* words")) == "write|1,500|good|words"
  expect spelled_out(prepare("By 3 Oct.\n2027")) == "by|3|oct|2027"
}

test "a text is only prepared if it has a wanted word, even behind marks" {
  expect prepare_if_any("2 days **be**fore", word => word == "before") is not none
  expect prepare_if_any("2 days after", word => word == "before") is none
}
