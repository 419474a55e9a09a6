import ./cover
import ./samples

fn report_on(class: Str) -> Text {
  report(samples.elbow_puzzle(), class_list.parse(class), samples.id).join("\n")
}

test "each kind of answer has its own words, and no answer misses no spot" {
  expect report_on("Ana: B\nBen: C\nCy: CA\nDee:") == """
    Ana: B is right
    Ben: C lights 96.66%, misses 1
    Cy: AC lights it all, but with 2 lamps
    Dee: no answer
    Shop 7, 3 lamps: 1 of 4 right.
    Spot 1, lit by AB: missed by 1
    """
}

test "the most missed spot comes first, and ties go by number" {
  expect report_on("a: A\nb: C\nc: A")
    .ends_with("Spot 2, lit by BC: missed by 2\nSpot 1, lit by AB: missed by 1")

  expect report_on("a: A\nb: C")
    .ends_with("Spot 1, lit by AB: missed by 1\nSpot 2, lit by BC: missed by 1")
}

test "a name can't send commands to the terminal" {
  expect report_on("\u{1b}[1AZoë\r\u{9b}\tO'Neil:").starts_with("�[1AZoë��\tO'Neil: no answer\n")
}

test "every answer to a full puzzle gets the mark that its light earns" {
  puzzle = samples.furnished_puzzle()
  for chosen in 0..lamps.set_count {
    lights_all = cover.lights_all(puzzle.division.pieces, chosen)
    expect match mark(puzzle, chosen) {
      :right => lamps.letters(chosen) == "ADHI" and lights_all
      :too_many_lamps => lights_all and lamps.count(chosen) > 4
      :no_answer => chosen == 0
      :misses(missed) => chosen != 0 and not lights_all and not missed.is_empty()
    }
  }
}
