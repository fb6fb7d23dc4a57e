fn form(text: Str) -> Form? {
  form_of(values.read(Tokens(text), 0)?.value else panic("no value"))
}

test form {
  "3 May"            => :dated
  "tomorrow"         => :named
  "the end of March" => :named
  "weekend"          => :stretch
  "the end of term"  => :stretch
  "week 3"           => :numbered
  "5:30"             => :numbered
  "5 o'clock"        => :numbered
  "2:1"              => none
  "chapter 3"        => none
  "2 weeks"          => none
  "few days"         => none
}
