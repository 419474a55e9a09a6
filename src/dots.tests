import ./geometry { Point }
import ./model
import ./samples { at }

type Small = Int where 1 <= it <= 11

fn in_elbow(sockets: [Point]) -> Division { Division.of(samples.elbow(), sockets) }

test "a broad shadow holds a dot, and a lit room has none" {
  division = in_elbow([at(9, 3), at(3, 3)])
  expect find_dark_dot(division, 0b01)?.lit_by == 0b10
  expect find_dark_dot(division, 0b10) is none
  expect find_telltale_dots(division) is not none
}

test "a room is rejected if a wrong answer misses only a sliver, however long" {
  // From (7, 1), the shadow of the corner at (6, 16) is 0.4 wide at the far wall.
  tall = samples.shop_of(samples.ring([(0, 0), (12, 0), (12, 16), (6, 16), (6, 22), (0, 22)]))
  sliver = Division.of(tall, [at(7, 1), at(3, 3)])
  expect sliver.pieces.any(piece => piece.lit_by == 0b10)
  expect find_telltale_dots(sliver) is none
  expect find_telltale_dots(Division.of(tall, [at(9, 1), at(3, 3)])) is not none
}

test "a ruler agrees that a dark dot is on the floor, and dark all over" (
  places: [(Small, Small); 4],
  chosen: Lamps,
) {
  shop = samples.awkward()
  sockets = places.map(((x, y)) => at(x, y)).filter(socket => shop.is_open_floor(socket))
  dot = find_dark_dot(Division.of(shop, sockets), chosen) else return
  floor = shop.floor()
  for probe in model.probes_in_disc(dot.center, 0.25) {
    expect floor.any(part => part.contains(probe.exact()))
    for socket, lamp in sockets {
      expect lamps.has(dot.lit_by, socket) or not model.sees(shop, lamp, probe)
    }
  }
}
