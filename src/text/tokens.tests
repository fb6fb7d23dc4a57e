fn split(text: Str) -> Text { Tokens(text).list.map(token => token.text).join("|") }

expect split("Write 1,500 words, by 5.30pm.") == "write|1,500|words|,|by|5.30|pm|."
expect split("Don’t use ‘A4’") == "don't|use|'|a4|'"
expect split("10–12 pages") == "10|-|12|pages"
expect split("1½ hours") == "1|1/2|hours"
expect split("p.5 has .5") == "p|.|5|has|.5"
expect split("") == ""

test "how a word was typed or pasted makes no difference" {
  expect split("de\u{fb01}ne") == "define"
  expect split("students\u{2bc} notes") == "students|notes"
  expect split("cita\u{ad}tion\u{a0}style") == "citation|style"
  expect split("pre\u{301}cis") == split("PRÉCIS")
}

test "a line break is kept unless the sentence goes on" {
  expect split("Write 500\n  words") == "write|500|words"
  expect split("Length: 500\r\nSources: 5") == "length|:|500|\n|sources|:|5"
}

test "the longest phrase is found" {
  phrases = Map<Text, Int>.of_pairs([("no", 1), ("no more than", 2)])
  expect Tokens("No more than").phrase(0, phrases) == Found { value: 2, end: 3 }
  expect Tokens("No more").phrase(0, phrases) == Found { value: 1, end: 1 }
  expect Tokens("No more").phrase(each(1..4), phrases) is none
}

test "only spaces are left between tokens" (text: Text) {
  tokens = Tokens(text)
  var end = 0
  for token in tokens.list {
    expect unicode.trim(tokens.source[end..token.start]).is_empty()
    end = token.end
  }

  expect unicode.trim(tokens.source[end..]).is_empty()
}
