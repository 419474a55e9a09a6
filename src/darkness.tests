import ./geometry { Point }
import ./samples { Small, at }

// The lines with a lamp in every socket, as a page draws them: y runs down from 26.
fn lines_around_island(sockets: [Point]) -> Text {
  drawing.lines(ruler_lines(Division.of(samples.island(), sockets), (1 << sockets.size) - 1))
}

test "a lone lamp's lines run past the shelf to the wall" {
  expect lines_around_island([at(6, 2)]) == "M6,24 0,18M6,24 12,18"
}

test "a line stops where another lamp's light takes over, and isn't drawn if it borders no darkness" {
  // The darkness is the triangle on top of the shelf, from (4, 8) and (8, 8) to (6, 9).
  expect lines_around_island([at(2, 7), at(10, 7)]).contains("M2,19 6,17")
  expect lines_around_island([at(2, 7), at(10, 7)]).contains("M10,19 6,17")
  expect lines_around_island([at(2, 2), at(10, 10)]) == ""
}

test "a percentage that's exact isn't rounded down, however finely the floor is divided" (
  places: [(Small, Small); 4],
) {
  // From (6, 2), the shelf hides 64 of the 128 squares.
  shop = samples.island()
  others = samples.sockets_in(shop, places)
  expect percent_lit(Division.of(shop, [at(6, 2)] + others), 1) == "50.00%"
}
