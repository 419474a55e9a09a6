fn read_back(text: Str) -> Text {
  parse(text).map(pupil => "{pupil.name}={lamps.names(pupil.chosen)}").join("; ")
}

test "letters may be in any case and order, with spaces, commas, repeats and the word and" {
  letters = each("ADL", "lda", " a, d and l ", "A,AND,dL", "L\tL And\u{a0}da,,", "and a d l and")
  expect read_back("Ana:{letters}") == "Ana=A, D and L"
}

test "a pupil may give no letters" {
  expect read_back("Dee:{each("", " ", " , ", "and")}") == "Dee=none"
}

test "names are trimmed and otherwise kept as typed, and may repeat" {
  expect read_back(" \u{a0}Zoë  O'Neil\t: B\nJo and Al: C\nSam: D\nSam: D")
    == "Zoë  O'Neil=B; Jo and Al=C; Sam=D; Sam=D"
}

test "blank lines, Windows line ends and a byte-order mark are skipped" {
  expect read_back("\u{feff}Ana: A\r\n\r\n \t\u{a0}\r\nBen: B\r\n") == "Ana=A; Ben=B"
  expect parse(each("", "\n", "\u{feff}")).is_empty()
}

test "the first line of another form is refused by its number, with blank lines counted" {
  line = each(
    "Ben ADHI",
    "Ben",
    ": ADHI",
    " :",
    "Ben: ADHM",
    "Ben: A@",
    "Ben: A`",
    "Ben: A1",
    "Ben: A.",
    "Ben: A & B",
    "Ben: é",
    "Ben: AandB",
    "Ben: hand",
    "Ben: a n d",
    "Ben: A: B",
    "Ben: A\rCy: B",
  )

  expect parse("Ana: A\r\n\n{line}\nCy") fails BadLine { number: 3 }
}

test "any set of sockets is read back as the key names it" (chosen: Lamps) {
  if chosen == 0 { return }
  expect parse("Ana: {lamps.names(chosen)}") == [Pupil { name: "Ana", chosen }]
}

test "any text is read or refused" (text: Text) {
  pupils = parse(text) catch e {
    expect 1 <= e.number <= text.count("\n") + 1
    return
  }

  expect pupils.size <= text.count(":")
}

table Space   | typed: Str {
  plain       | " "
  tab         | "\t"
  no_break    | "\u{a0}"
  thin        | "\u{2009}"
  ideographic | "\u{3000}"
}

table Name | typed: Str {
  ana      | "Ana"
  numbered | "#3"
  hash     | "#"
  hashes   | "## Al"
  inner    | "Jo # 2"
}

// What a teacher means by a line. A note may say anything, even what looks like an answer.
type Meaning =
  | answer(Name, Lamps)
  | blank
  | bare_note
  | note(Space, Text)
  | note_like_answer(Space, Name, Lamps)
  | slip(Name)

data Line { indent: Space?, meaning: Meaning, is_from_windows: Bool }

fn Line.typed(self) -> Text {
  words: Text = match @meaning {
    :answer(name, chosen) => "{name.typed}: {lamps.letters(chosen)}"
    :blank => ""
    :bare_note => "#"
    :note(gap, said) => "#{gap.typed}{said.replace("\n", " ")}"
    :note_like_answer(gap, name, chosen) => "#{gap.typed}{name.typed}: {lamps.letters(chosen)}"
    :slip(name) => "{name.typed}'s absent"
  }

  "{@indent?.typed else ""}{words}{if @is_from_windows { "\r\n" } else { "\n" }}"
}

// The file gives just the answers that were meant, or is refused at its first slip.
fn expect_read_as_meant(file: Str, lines: [Line]) {
  var pupils = List<Pupil>()
  for index, line in lines {
    if line.meaning is :answer(name, chosen) { pupils.push(Pupil { name: name.typed, chosen }) }
    if line.meaning is :slip(_) {
      expect parse(file) fails BadLine { number: index + 1 }
      return
    }
  }

  expect parse(file) == pupils
}

test "a class is read as it was meant, whatever notes are among its lines" (lines: List<Line>) {
  expect_read_as_meant(lines.map(line => line.typed()).join(""), lines)
}

// A line can begin with several, if the files that were joined before it held nothing else.
type MarkCount = Int where 0 <= it <= 3

test "a class is read as it was meant, whatever byte-order marks begin its lines" (
  marked: List<(MarkCount, Line)>,
  at_end: MarkCount,
) {
  file = marked.map(((marks, line)) => "\u{feff}".repeat(marks) + line.typed()).join("")
  expect_read_as_meant(file + "\u{feff}".repeat(at_end), marked.map(((_, line)) => line))
}
