import ./convex { Convex }
import ./samples { at }

// Each piece is given as its area, and the letters of the sockets that light it.
fn pieces_of(rows: [(Int, Str)]) -> List<Piece> {
  rows.map(((area, letters)) => {
    lit_by = letters.bytes.sum(letter => Int(lamps.only(letter - 'A')))
    Piece { shape: Convex.rectangle(at(0, 0), at(1, 1)), area, lit_by }
  })
}

fn answer_to(rows: [(Int, Str)]) -> Text? {
  find_answer(pieces_of(rows)).map(set => lamps.names(set))
}

// A lights the most, but it isn't in the answer.
fn trap_pieces() -> List<Piece> {
  pieces_of([(40, "AB"), (40, "AL"), (3, "BC"), (2, "DL"), (9, "EL"), (9, "BF")])
}

test "the answer is the smallest set, and not the greedy one" {
  expect find_answer(trap_pieces()).map(set => lamps.names(set)) == "B and L"
}

test "a piece too small to have an area still needs a lamp" {
  expect answer_to([(90, "A"), (0, "B")]) == "A and B"
}

test "there's no answer if a piece can't be lit, or if two sets tie" {
  expect answer_to([(1, "A"), (1, "")]) is none
  expect answer_to([(1, "A"), (1, "BC")]) is none
}

test "a tie among larger sets doesn't matter" { expect answer_to([(1, "ABL"), (1, "CDL")]) == "L" }

test "the most tempting wrong answer leaves the least floor dark" {
  tempting = find_most_tempting(trap_pieces(), 2) else panic("expected a wrong answer")
  expect lamps.names(tempting) == "A and B"
  expect dark_area(trap_pieces(), tempting) == 11
  expect find_most_tempting(trap_pieces(), 12) is none
}
