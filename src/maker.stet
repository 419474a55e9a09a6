// Searches for a good puzzle. It only proposes rooms and sockets: `Puzzle.of` decides what's fair.
import random { Rng }
import ./audit
import ./cover
import ./division { Division }
import ./geometry { Point }
import ./lamps { Socket }
import ./puzzle { Puzzle }
import ./puzzle_id { LampCount }
import ./rooms
import ./shop { Shop }

// A shop needs about this much in it to call for that many lamps.
table furnishing(lamp_count: LampCount) -> (Int, Int) {
  3 => (3, 2)
  4 => (4, 3)
  5 => (5, 4)
}

const min_socket_gap = 4.0  // spreads them over the floor, and leaves room for the letters
const min_wall_gap = 1.0
const nudge = 3.0  // how far a lamp usually moves, in the search for an answer

// The effort spent on one shop, before it's given up for another.
const answer_moves = 300
const decoy_tries = 40
const decoys_compared = 4

// A wrong answer is a near miss if it leaves less than this percentage of the floor dark.
const near_miss_percent = 1
const min_near_misses = 5

fn socket_places(plan: Shop) -> List<Point> {
  var places = List<Point>()
  for x in 0..=shop.width {
    for y in 0..=shop.height {
      place = Point { x, y }
      if plan.is_open_floor(place) and plan.distance_to_walls(place.position()) >= min_wall_gap {
        places.push(place)
      }
    }
  }

  places
}

fn distance(first: Point, second: Point) -> F64 { first.position().distance_to(second.position()) }

fn elbow_room(place: Point, sockets: [Point]) -> F64 {
  sockets.map(socket => distance(place, socket)).min() else F64.infinity()
}

fn free_places(places: [Point], sockets: [Point]) -> List<Point> {
  places.filter(place => elbow_room(place, sockets) >= min_socket_gap)
}

// Moves lamps about, keeping each move that adds no darkness, until they light the whole floor.
fn plant_answer(edit rng: Rng, plan: Shop, places: [Point], lamp_count: LampCount) -> Puzzle? {
  claim if result is some(planted) { planted.division.reaches.size == lamp_count }

  var sockets = List<Point>()
  for _ in 0..lamp_count { sockets.push(try rng.choice(free_places(places, sockets))) }

  every_lamp = lamps.all_but(0)
  var least_dark = Int.max_value()
  for _ in 0..answer_moves {
    var others = copy sockets
    moved = others.swap_remove(rng.below(lamp_count))
    stride = if rng.chance(0.7) { nudge } else { F64.infinity() }
    nearby = free_places(places, others).filter(place => distance(place, moved) <= stride)
    trial = Division.of(plan, others + [try rng.choice(nearby)])
    dark = cover.dark_area(trial.pieces, every_lamp)
    if dark > least_dark { continue }
    least_dark = dark
    sockets = trial.sockets()
    if fair_puzzle(trial, lamp_count) is some(planted) { return planted }
  }

  none
}

fn fair_puzzle(division: Division, lamp_count: LampCount) -> Puzzle? {
  claim if result is some(found) { found.lamp_count() == lamp_count }
  claim if result is some(found) { found.division.reaches.size == division.reaches.size }

  puzzle = Puzzle.of(division) catch _ { return none }
  if puzzle.lamp_count() == lamp_count { puzzle } else { none }
}

// A wrong answer, with as many lamps as the right one, that lights over 99% of the floor.
spec fn is_near_miss(puzzle: Puzzle, chosen: Int) -> Bool {
  pieces = puzzle.division.pieces
  0 <= chosen < lamps.set_count
    and cover.is_wrong_answer(pieces, chosen, lamps.count(puzzle.answer))
    and cover.area_missed(pieces, chosen) * 100 < cover.area_missed(pieces, 0)
}

// There's no place that only this socket lights.
spec fn takes_thought(puzzle: Puzzle, socket: Socket) -> Bool {
  every piece in puzzle.division.pieces { piece.lit_by != lamps.only(socket) }
}

// What NOTES.md promises of every puzzle.
spec fn is_hard_enough(puzzle: Puzzle) -> Bool {
  lamps.sockets(puzzle.answer).count(socket => takes_thought(puzzle, socket)) >= 2
    and range_list(0, lamps.set_count).count(chosen => is_near_miss(puzzle, chosen)) >= 5
}

// Counts the wrong answers, with as many lamps as the right one, that look right at a glance.
fn near_misses(puzzle: Puzzle) -> Int {
  claim if puzzle.division.reaches.size == 12 {
    result == range_list(0, lamps.set_count).count(chosen => is_near_miss(puzzle, chosen))
  }

  pieces = puzzle.division.pieces
  floor_area = cover.dark_area(pieces, 0)
  var found = 0
  for chosen in 0..1 << puzzle.division.reaches.size {
    invariant found == range_list(0, chosen).count(done => is_near_miss(puzzle, done))

    if not cover.is_wrong_answer(pieces, chosen, puzzle.lamp_count()) { continue }
    if cover.dark_area(pieces, chosen) * 100 < floor_area * near_miss_percent { found += 1 }
  }

  found
}

// Counts the sockets that give themselves away, by being the only one to light some place.
fn giveaways(puzzle: Puzzle) -> Int {
  claim result == lamps.sockets(puzzle.answer).count(socket => not takes_thought(puzzle, socket))

  lamps.sockets(puzzle.answer).count(socket => {
    puzzle.division.pieces.any(piece => piece.lit_by == lamps.only(socket))
  })
}

// Tries a few sockets that keep the puzzle fair, and adds the one that makes it hardest.
fn with_decoy(edit rng: Rng, puzzle: Puzzle, places: [Point], lamp_count: LampCount) -> Puzzle? {
  claim if result is some(more) {
    more.division.reaches.size == puzzle.division.reaches.size + 1
  }

  sockets = puzzle.division.sockets()
  free = free_places(places, sockets)

  // The emptiest places go first. Otherwise decoys huddle, and a lone socket is plainly an answer.
  tries =
    rng.sample(free, min(free.size, decoy_tries)).sorted_by(place => -elbow_room(place, sockets))
  var options = List<Puzzle>()
  for place in tries {
    options.push(fair_puzzle(puzzle.division.with_socket(place), lamp_count) else continue)
    if options.size == decoys_compared { break }
  }

  options.max_by(option => (-giveaways(option), near_misses(option)))
}

// A giveaway is a good way in for a pupil, but at least two of the lamps have to take some thought.
fn is_worth_setting(puzzle: Puzzle) -> Bool {
  claim if puzzle.division.reaches.size == 12 { result == is_hard_enough(puzzle) }

  puzzle.lamp_count() - giveaways(puzzle) >= 2 and near_misses(puzzle) >= min_near_misses
}

fn attempt(edit rng: Rng, lamp_count: LampCount) -> Puzzle? {
  claim if result is some(found) {
    found.lamp_count() == lamp_count and found.division.reaches.size == 12 and is_hard_enough(found)
  }

  (alcove_count, shelf_count) = furnishing(lamp_count)
  plan = try rooms.propose(edit rng, alcove_count, shelf_count)
  places = socket_places(plan)
  var puzzle = try plant_answer(edit rng, plan, places, lamp_count)
  for placed in lamp_count..lamps.socket_count {
    invariant puzzle.division.reaches.size == placed

    puzzle = try with_decoy(edit rng, puzzle, places, lamp_count)
  }

  // The answer was placed first. Lettering the sockets from left to right hides that.
  sockets = puzzle.division.sockets().sorted_by(socket => (socket.x, -socket.y))
  lettered = try fair_puzzle(Division.of(plan, sockets), lamp_count)
  if is_worth_setting(lettered) { lettered } else { none }
}

// Tries rooms until one makes a good puzzle. The same seed and count always give the same one.
pub fn make(seed: Int, lamp_count: LampCount) -> Puzzle {
  claim result.lamp_count() == lamp_count
  claim result.division.reaches.size == 12
  claim is_hard_enough(result)
  claim audit.is_sound(result)

  var rng = random.stream(seed, lamp_count)
  loop {
    puzzle = attempt(edit rng, lamp_count) else continue

    // Trying another room would hide the bug.
    if audit.fault_in(puzzle) is some(fault) { panic("the puzzle failed its audit: {fault}") }
    return puzzle
  }
}
