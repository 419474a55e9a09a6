fn read_back(text: Str) -> Text {
  parse(text).map(pupil => "{pupil.name}={lamps.names(pupil.chosen)}").join("; ")
}

test "letters may be in any case and order, with spaces, commas, repeats and the word and" {
  letters = each("ADL", "lda", " a, d and l ", "A,AND,dL", "L\tL And\u{a0}da,,", "and a d l and")
  expect read_back("Ana:{letters}") == "Ana=A, D and L"
}

test "a pupil may give no letters" {
  expect read_back("Dee:{each("", " ", " , ", "and")}") == "Dee=none"
}

test "names are trimmed and otherwise kept as typed, and may repeat" {
  expect read_back(" \u{a0}Zoë  O'Neil\t: B\nJo and Al: C\nSam: D\nSam: D")
    == "Zoë  O'Neil=B; Jo and Al=C; Sam=D; Sam=D"
}

test "blank lines, Windows line ends and a byte-order mark are skipped" {
  expect read_back("\u{feff}Ana: A\r\n\r\n \t\u{a0}\r\nBen: B\r\n") == "Ana=A; Ben=B"
  expect parse(each("", "\n", "\u{feff}")).is_empty()
}

test "the first line of another form is refused by its number, with blank lines counted" {
  line = each(
    "Ben ADHI",
    "Ben",
    ": ADHI",
    " :",
    "Ben: ADHM",
    "Ben: A@",
    "Ben: A`",
    "Ben: A1",
    "Ben: A.",
    "Ben: A & B",
    "Ben: é",
    "Ben: AandB",
    "Ben: hand",
    "Ben: a n d",
    "Ben: A: B",
    "Ben: A\rCy: B",
  )

  expect parse("Ana: A\r\n\n{line}\nCy") fails BadLine { number: 3 }
}

test "any set of sockets is read back as the key names it" (chosen: Lamps) {
  if chosen == 0 { return }
  expect parse("Ana: {lamps.names(chosen)}") == [Pupil { name: "Ana", chosen }]
}

test "any text is read or refused" (text: Text) {
  pupils = parse(text) catch e {
    expect 1 <= e.number <= text.count("\n") + 1
    return
  }

  expect pupils.size <= text.count(":")
}
