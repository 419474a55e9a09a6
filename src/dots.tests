import ./geometry { Point }
import ./model
import ./samples { Small, at }

fn in_elbow(sockets: [Point]) -> Division { Division.of(samples.elbow(), sockets) }

test "a broad shadow holds a dot, and a lit room has none" {
  division = in_elbow([at(9, 3), at(3, 3)])
  expect find_dark_dot(division, 0b01)?.lit_by == 0b10
  expect find_dark_dot(division, 0b10) is none
  expect find_spots(division) is not none
}

fn dot_in_elbow(x: F64, y: F64) -> Dot? {
  division = in_elbow([at(10, 3)])
  center = Position { x, y }
  piece = division.pieces.first_where(piece => piece.shape.contains(model.probe_near(x, y).exact()))
  dot_at(division, piece else panic("the center isn't on the floor"), center)
}

test "a dot may touch a wall, but not overlap it" {
  expect dot_in_elbow(5.75, 10.0) is not none and dot_in_elbow(5.751, 10.0) is none
  expect dot_in_elbow(3.0, 11.75) is not none and dot_in_elbow(3.0, 11.751) is none
}

test "a dot is lit if the light reaches just its rim" {
  // The shadow's edge passes through (2, 9), at a slope of 3 in 4.
  expect dot_in_elbow(2.0 + 0.6 * 0.251, 9.0 + 0.8 * 0.251)?.lit_by == 0
  expect dot_in_elbow(2.0 + 0.6 * 0.249, 9.0 + 0.8 * 0.249)?.lit_by == 1
}

test "a room is rejected if a wrong answer misses only a sliver, however long" {
  // From (7, 1), the shadow of the corner at (6, 16) is 0.4 wide at the far wall.
  tall = samples.shop_of(samples.ring([(0, 0), (12, 0), (12, 16), (6, 16), (6, 22), (0, 22)]))
  sliver = Division.of(tall, [at(7, 1), at(3, 3)])
  expect sliver.pieces.any(piece => piece.lit_by == 0b10)
  expect find_spots(sliver) is none
  expect find_spots(Division.of(tall, [at(9, 1), at(3, 3)])) is not none
}

test "a ruler agrees that a dark dot is on the floor, and dark all over" (
  places: [(Small, Small); 4],
  chosen: Lamps,
) {
  shop = samples.awkward()
  sockets = samples.sockets_in(shop, places)
  dot = find_dark_dot(Division.of(shop, sockets), chosen) else return
  floor = shop.floor()
  for probe in model.probes_in_disc(dot.center, 0.25) {
    expect floor.any(part => part.contains(probe.exact()))
    for socket, lamp in sockets {
      expect lamps.has(dot.lit_by, socket) or not model.sees(shop, lamp, probe)
    }
  }
}
