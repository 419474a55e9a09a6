import ./maker
import ./samples

fn spots_of(puzzle: Puzzle) -> Text {
  puzzle.spots.map(spot => lamps.letters(spot.lit_by)).join(" ")
}

test "a socket is outclassed by one that lights its spots and more, or if it lights no spot" {
  puzzle = samples.elbow_puzzle()
  expect spots_of(puzzle) == "AB BC"
  expect lamps.letters(outclassed(puzzle.spots)) == "ACDEFGHIJKL"
}

test "two sockets that light just the same spots don't outclass each other" {
  puzzle = maker.make(7, 4)
  expect spots_of(puzzle) == "F L BD GJ ABC ACG"
  expect lamps.letters(outclassed(puzzle.spots)) == "DEHIJK"  // A and C both stay.
}

test "every outclassed socket is crossed out, if that leaves a choice" {
  puzzle = samples.furnished_puzzle()
  expect lamps.letters(crossed_out(puzzle)) == "BCEGJL"
}

test "where only the answer would be left, a socket of the tempting mistake is spared" {
  puzzle = maker.make(1, 3)
  expect spots_of(puzzle) == "A BH KL FIK CDEGHJ"
  expect lamps.letters(puzzle.answer) == "AHK"
  expect lamps.letters(outclassed(puzzle.spots)) == "BCDEFGIJL"
  expect lamps.letters(puzzle.tempting) == "BDK"
  expect lamps.letters(crossed_out(puzzle)) == "CDEFGIJL"
}

test "the report names several sockets, one or nothing" {
  expect report(0b1000_0000_0110) == "The hint crosses out B, C and L."
  expect report(lamps.only(4)) == "The hint crosses out E."
  expect report(0) == "The hint crosses out nothing."
}
