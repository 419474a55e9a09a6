import ./light { Reach }
import ./samples { Small, at }

test "a real puzzle passes, unless it lacks a socket" {
  expect fault_in(samples.furnished_puzzle()) is none
  expect fault_in(samples.furnished_puzzle("ABCDEFGHIJK")) == :missing_socket
}

test "the marks on a divided floor pass, and any one that's changed doesn't" (x: Small, y: Small) {
  (shop, lamp) = (samples.awkward(), at(x, y))
  if not shop.is_open_floor(lamp) { return }
  pieces = Division.of(shop, [lamp]).pieces
  expect has_true_marks(pieces, shop.walls, 0, lamp)
  for piece in pieces {
    expect not has_true_marks([Piece { ..piece, lit_by: piece.lit_by ^ 1 }], shop.walls, 0, lamp)
  }
}

test "a piece that a shadow's edge runs through fails, however it's marked" {
  piece = Piece.of(Convex.rectangle(at(0, 6), at(6, 12)), each(0, 1))
  expect not has_true_marks([piece], samples.elbow().walls, 0, at(7, 1))
}

test "the pieces fill the floor, and don't without any one of them" {
  shop = samples.awkward()
  (pieces, floor) = (Division.of(shop, [at(1, 3), at(11, 11)]).pieces, Survey.of(shop.walls).floor)
  expect fill_all(pieces, floor)
  for lost in 0..pieces.size {
    expect not fill_all(pieces[..lost] + pieces[lost + 1..], floor)
  }
}

test "a dot passes only in a room where it fits and is dark" {
  // The dot is well inside the elbow's upper arm, where (9, 3) can't see.
  division = Division.of(samples.elbow(), [at(9, 3)])
  dot = dots.find_dark_dot(division, 1) else panic("expected a dot")
  expect are_true_dots([dot], division)
  expect not are_true_dots([dot], Division.of(samples.elbow(), [at(3, 3)]))
  expect not are_true_dots([dot], Division.of(samples.shop_of(samples.box(0, 0, 12, 6)), [
    at(9, 3),
  ]))
}

test "every dot that the search finds passes" (places: [(Small, Small); 4], chosen: Lamps) {
  shop = samples.awkward()
  sockets = samples.sockets_in(shop, places)
  division = Division.of(shop, sockets)
  dot = dots.find_dark_dot(division, chosen) else return
  expect are_true_dots([dot], division)
}

test "a lamp's beams pass, and don't without any one of them" (x: Small, y: Small) {
  (shop, lamp) = (samples.awkward(), at(x, y))
  if not shop.is_open_floor(lamp) { return }
  beams = Reach.of(shop, lamp).beams
  expect hold_just_the_light(beams, shop.walls, lamp)
  for lost in 0..beams.size {
    expect not hold_just_the_light(beams[..lost] + beams[lost + 1..], shop.walls, lamp)
  }
}

test "beams that ignore a shelf fail" {
  beams = Reach.of(samples.shop_of(samples.box(0, 0, 12, 12)), at(2, 2)).beams
  expect not hold_just_the_light(beams, samples.island().walls, at(2, 2))
}
