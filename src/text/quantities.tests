fn quantity(text: Str) -> Quantity { read(Tokens(text), 0)?.value else panic("no quantity") }

expect quantity("2 minutes") == Quantity { amount: Amount(120), unit: "second" }
expect quantity("3 of the questions") == Quantity { amount: Amount(3), unit: "question" }
expect quantity("3 of them") == Quantity { amount: Amount(3), unit: "" }
expect read(Tokens(each("a second draft", "a word", "words", "-", "£")), 0) is none

test "a quantity is the same however it's written" {
  (original, plain) = each(
    ("two thousand words", "2,000-word essay"),
    ("an hour and a half", "90 minutes"),
    ("1 hour and 30 mins", "1.5h"),
    ("half an hour", "30 minutes"),
    ("a quarter of an hour", "15 minutes"),
    ("a fortnight", "14 days"),
    ("48 hours", "two full days"),
    ("per day", "daily"),
    ("forty per cent", "40%"),
    ("£1.5k", "1500 pounds"),
    ("2.54cm", "25.4 mm"),
    ("five peer-reviewed journal articles", "5 articles that experts have checked"),
    ("one academic source", "1 source"),
    ("three case studies", "3 studies"),
    ("2-3 hours", "120 minutes"),
    ("5 g/l", "5000 mg per litre"),
    ("5 m/s", "5 m a second"),
    ("300 words per page", "300 words"),
    ("3 sources per EU country", "3 sources"),
    ("5 to 10%", "5 percent"),
  )
  expect quantity(original) == quantity(plain)
}

test "quantities that differ in number, sign or unit don't match" {
  (original, plain) = each(
    ("2000 words", "200 words"),
    ("5 pages", "5 paragraphs"),
    ("3 working days", "3 days"),
    ("5 consecutive days", "5 consecutive weeks"),
    ("a month", "30 days"),
    ("per day", "per week"),
    ("10%", "10 marks"),
    ("10%", "10 percentage points"),
    ("£5", "$5"),
    ("£5m", "£5"),
    ("5 mV pulses", "5 MV pulses"),
    ("5 kelvin", "5 rankine"),
    ("£5 per kg", "£5 per g"),
    ("half a square metre", "half a metre"),
    ("a quarter of a square metre", "a quarter of a square mile"),
    ("5 square-metre plots", "5 metres"),
    ("20°C", "20°F"),
    ("minus 5 degrees", "5 degrees"),
    ("1 hour and 90 minutes", "150 minutes"),
    ("2 pages and a half-hour talk", "2.5 pages"),
  )
  expect quantity(original) != quantity(plain)
}

test "a minus sign isn't a bullet or a hyphen" {
  expect read(Tokens("at −5 °C"), 1)?.value == quantity("minus five degrees Celsius")
  expect read(Tokens("-5 pages"), 0) is none
  expect read(Tokens("COVID-19"), 1) is none
}
