import ./geometry { Point }
import ./samples { at }

fn in_elbow(sockets: [Point]) -> Puzzle { Puzzle.of(Division.of(samples.elbow(), sockets)) }

test "the socket in the bend of an elbow is the answer, and the nearest to it is tempting" {
  puzzle = samples.elbow_puzzle()
  expect lamps.names(puzzle.answer) == "B" and lamps.names(puzzle.tempting) == "C"
  expect puzzle.dark_corner.center.y > 6.0
}

test "a room with two answers, or none, is rejected" {
  expect in_elbow([at(3, 3), at(2, 2)]) fails :no_single_answer
  expect in_elbow([at(9, 3)]) fails :no_single_answer
  expect in_elbow([]) fails :no_single_answer
}

test "a room where a wrong answer misses only a sliver is rejected" {
  shop = samples.shop_of(samples.ring([(0, 0), (12, 0), (12, 16), (6, 16), (6, 22), (0, 22)]))
  expect Puzzle.of(Division.of(shop, [at(7, 1), at(3, 3)])) fails :sliver
}

test "each scarce set has one spot, with the fewest sockets first and then alphabetically" {
  puzzle = samples.furnished_puzzle()
  lightings = Set.of(puzzle.division.pieces.map(piece => piece.lit_by)).keys()
  scarce = lightings.filter(set => lightings.count(other => other & set == other) == 1)
  expect puzzle.spots.map(spot => lamps.letters(spot.lit_by))
    == scarce.map(set => lamps.letters(set)).sorted_by(letters => (letters.size, letters[..]))
}
