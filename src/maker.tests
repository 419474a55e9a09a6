import ./model
import ./samples { at }

// The distinct sets of sockets that light some probe, found with a ruler alone.
fn sightings(puzzle: Puzzle) -> List<Int> {
  var found = Set<Int>()
  floor = puzzle.division.shop.floor()
  sockets = puzzle.division.sockets()
  for probe in model.probes(shop.width, shop.height, 4) {
    var lit_by = 0
    for socket, lamp in sockets {
      if model.sees(puzzle.division.shop, lamp, probe) { lit_by += 1 << socket }
    }

    if floor.any(part => part.contains(probe.exact())) { found.add(lit_by) }
  }

  found.keys()
}

// The probes are close enough together that one lands in any dot. So if no wrong answer misses only
// a sliver, they have to agree with the exact pieces about every set of sockets.
test "a ruler finds the same answer, and a dark place for every wrong one" {
  set_time_limit(120s)
  lamp_count = each(3, 4, 5)
  puzzle = make(each(0, 1, 2), lamp_count)
  seen = sightings(puzzle)
  for chosen in 0..4096 {
    lights_floor = seen.all(lit_by => lit_by & chosen != 0)
    expect lights_floor == cover.lights_all(puzzle.division.pieces, chosen)
    if u16(chosen).count_ones() <= lamp_count { expect lights_floor == (chosen == puzzle.answer) }
  }
}

test "a dozen sockets stand apart, and are lettered from left to right" {
  sockets = make(each(3, 4), 3).division.sockets()
  expect sockets.size == 12
  expect sockets.map(socket => socket.x).is_sorted()
  expect sockets.all(socket => sockets.count(other => distance(socket, other) < 4.0) == 1)
}

test "a socket may stand a square from a wall, and no nearer" {
  // The slanted wall passes 0.71 from (7, 8), and 1.41 from (7, 7).
  plan = samples.shop_of(samples.ring([(0, 0), (12, 0), (12, 4), (4, 12), (0, 12)]))
  places = socket_places(plan)
  expect places.has(at(1, 1)) and places.has(at(7, 7))
  expect not places.has(at(7, 8)) and not places.has(at(0, 5)) and not places.has(at(11, 11))
}

test "a seed always gives the same puzzle" {
  expect make(5, 3).division.sockets() == make(5, 3).division.sockets()
  expect make(5, 3).division.sockets() != make(6, 3).division.sockets()
}

test "a puzzle is worth setting with five near misses and two lamps that take thought, and no fewer" {
  (letters, giveaway_count, near_miss_count, is_worth_it) =
    each(("ABDEGHIL", 2, 5, true), ("ABDGHIL", 2, 4, false), ("ADFGHIJKL", 3, 7, false))

  puzzle = samples.furnished_puzzle(letters)
  expect puzzle.lamp_count() == 4
  expect giveaways(puzzle) == giveaway_count and near_misses(puzzle) == near_miss_count
  expect is_worth_setting(puzzle) == is_worth_it
}
