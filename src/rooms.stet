// Draws up oddly shaped shops at random.
import random { Rng }
import ./geometry { Point }
import ./shop { Shop }

// The main hall is a rectangle, set in from the edge of the grid to leave room for alcoves.
const margin = 4

// No wall is nearer than this to another that it doesn't join, so that pencil lines stay apart.
const min_wall_gap = 1.4
const min_aisle = 2.0  // around a shelf

// The corners that a feature adds to a side of the hall. x runs along the side, and y into the
// hall.
type Profile = List<Point>

fn points(pairs: [(Int, Int)]) -> List<Point> { pairs.map(((x, y)) => Point { x, y }) }

type Alcove = square | bay | slanted | leaning | dovetail | nook

// The alcove's mouth runs from 0 to `mouth`.
fn alcove_profile(edit rng: Rng, mouth: Int) -> Profile {
  depth = rng.between(2, margin)
  back = match Alcove.all[rng.below(Alcove.all.size)] {
    :square => points([(0, -depth), (mouth, -depth)])
    :bay => points([(1, -depth), (mouth - 1, -depth)])
    :slanted => points([(0, -margin), (mouth, -2)])
    :leaning => points([(2, -depth), (mouth + 2, -depth)])
    :dovetail => points([(-1, -depth), (mouth + 1, -depth)])
    :nook => points([(0, -depth), (mouth - 2, -depth), (mouth, 2 - depth)])
  }

  mirrored = back.reversed().map(corner => Point { x: mouth - corner.x, y: corner.y })
  points([(0, 0)]) + (if rng.chance(0.5) { back } else { mirrored }) + points([(mouth, 0)])
}

// How a side begins: with a plain corner, a beveled one, or a bite out of the hall.
fn corner_profile(edit rng: Rng) -> Profile {
  (along, inward) = (rng.between(3, 7), rng.between(3, 6))
  match rng.below(4) {
    0 => points([(0, 0)])
    1 | 2 => points([(0, inward), (along, 0)])
    else => points([(0, inward), (along, inward), (along, 0)])
  }
}

// Lays a profile on the plan, with its x axis leaving `origin` in the direction `heading`.
fn lay(profile: Profile, origin: Point, heading: Point) -> List<Point> {
  profile.map(corner => Point {
    x: origin.x + corner.x * heading.x - corner.y * heading.y,
    y: origin.y + corner.x * heading.y + corner.y * heading.x,
  })
}

const headings: List<Point> = points([(1, 0), (0, 1), (-1, 0), (0, -1)])

// Returns none if the features that it chose don't fit.
fn propose_outline(edit rng: Rng, alcove_count: Int) -> List<Point>? {
  (right, top) = (shop.width - margin, shop.height - margin)
  origins = points([(margin, margin), (right, margin), (right, top), (margin, top)])
  var corners = List<Profile>(), alcoves_on_side = [0; 4]
  for _ in 0..4 { corners.push(corner_profile(edit rng)) }
  for _ in 0..alcove_count { alcoves_on_side[rng.below(4)] += 1 }

  var outline = List<Point>()
  for side, heading in headings {
    next = (side + 1) % 4
    end = origins[next].minus(origins[side]).dot(heading) - corners[next][0].y
    var profile = copy corners[side]
    for left_to_place in reverse 1..=alcoves_on_side[side] {
      start = profile[profile.size - 1].x
      mouth = rng.between(3, 6)
      slack = (end - start - 2) / left_to_place - mouth - 2
      if slack < 0 { return none }
      offset = Point { x: start + 2 + rng.between(0, slack), y: 0 }
      profile.append(alcove_profile(edit rng, mouth).map(corner => corner.plus(offset)))
    }

    outline.append(lay(profile, origins[side], heading))
  }

  outline.dedup()
  outline
}

type Shelf = straight | diagonal | elbow | counter

fn propose_shelf(edit rng: Rng) -> List<Point> {
  (long, short) = (rng.between(4, 8), rng.between(3, 4))
  profile = match Shelf.all[rng.below(Shelf.all.size)] {
    :straight => points([(0, 0), (long, 0), (long, 1), (0, 1)])
    :diagonal => points([(0, 0), (short, short), (short - 1, short + 1), (-1, 1)])
    :elbow => points([(0, 0), (long - 1, 0), (long - 1, 1), (1, 1), (1, short), (0, short)])
    :counter => points([(0, 0), (short + 1, 0), (short + 1, 2), (0, 2)])
  }

  origin = Point {
    x: rng.between(margin, shop.width - margin),
    y: rng.between(margin, shop.height - margin),
  }

  lay(profile, origin, headings[rng.below(4)])
}

fn has_open_walls(plan: Shop) -> Bool {
  plan.walls.all(wall => plan.walls.all(other => {
    is_joined = wall == other or wall.to == other.from or wall.from == other.to
    is_joined or wall.gap_to(other) >= min_wall_gap
  }))
}

// Returns none if there's no room for the shelf there.
fn with_shelf(plan: Shop, shelf: List<Point>) -> Shop? {
  sides = shop.walls_around(shelf)
  if sides.any(side => plan.walls.any(wall => side.gap_to(wall) < min_aisle)) { return none }
  Shop.of(plan.outline, plan.shelves + [shelf])
}

// One attempt, which returns none if the parts that it chose don't fit together.
pub fn propose(edit rng: Rng, alcove_count: Int, shelf_count: Int) -> Shop? {
  var plan = try Shop.of(try propose_outline(edit rng, alcove_count), [])
  if not has_open_walls(plan) { return none }

  for _ in 0..shelf_count * 20 {
    if plan.shelves.size == shelf_count { break }
    if with_shelf(plan, propose_shelf(edit rng)) is some(fuller) { plan = fuller }
  }

  if plan.shelves.size == shelf_count { plan } else { none }
}
