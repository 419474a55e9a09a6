// What the rules mean, as a pupil would test them with a ruler. Claims are worded in these terms,
// which speak only of walls and points, and use none of the code that works out the light.
import ./geometry { ExactPoint, Point }
import ./shop { Wall }

// Positive if the point is left of the line from `from` to `to`, and negative if it's right of it.
pub spec fn turn(from: Point, to: Point, point: ExactPoint) -> Int {
  (to.x - from.x) * (point.y - from.y * point.scale)
    - (to.y - from.y) * (point.x - from.x * point.scale)
}

pub spec fn grid_turn(from: Point, to: Point, point: Point) -> Int {
  (to.x - from.x) * (point.y - from.y) - (to.y - from.y) * (point.x - from.x)
}

spec fn are_opposite(first: Int, second: Int) -> Bool { first < 0 < second or second < 0 < first }

spec fn are_alike(first: Int, second: Int) -> Bool {
  min(first, second) > 0 or max(first, second) < 0
}

// The straight line from the lamp to the point passes right through the wall: each of the two has
// its ends on opposite sides of the other.
pub spec fn passes_through(wall: Wall, lamp: Point, point: ExactPoint) -> Bool {
  are_opposite(grid_turn(wall.from, wall.to, lamp), turn(wall.from, wall.to, point))
    and are_opposite(turn(lamp, wall.from, point), turn(lamp, wall.to, point))
}

// The same, or else it grazes the wall's end or stops on the wall, as at the very edge of a shadow.
pub spec fn runs_into(wall: Wall, lamp: Point, point: ExactPoint) -> Bool {
  grid_turn(wall.from, wall.to, lamp) != 0
    and not are_alike(grid_turn(wall.from, wall.to, lamp), turn(wall.from, wall.to, point))
    and not are_alike(turn(lamp, wall.from, point), turn(lamp, wall.to, point))
}

pub spec fn is_lit(walls: [Wall], lamp: Point, point: ExactPoint) -> Bool {
  every wall in walls { not passes_through(wall, lamp, point) }
}

pub spec fn is_dark(walls: [Wall], lamp: Point, point: ExactPoint) -> Bool {
  any wall in walls { runs_into(wall, lamp, point) }
}

// Every point is lit or dark. It can only be both if it's in line with a wall, or with the lamp and
// a corner.
pub proof fn light_and_dark_meet_only_at_edges(walls: [Wall], lamp: Point, point: ExactPoint) {
  claim is_lit(walls, lamp, point) or is_dark(walls, lamp, point)
  claim if is_lit(walls, lamp, point) and is_dark(walls, lamp, point) {
    any wall in walls {
      turn(wall.from, wall.to, point) == 0
        or turn(lamp, wall.from, point) == 0
        or turn(lamp, wall.to, point) == 0
    }
  }
}

pub spec fn is_on_grid(point: ExactPoint) -> Bool {
  0 <= point.x <= shop.width * point.scale and 0 <= point.y < shop.height * point.scale
}

// A wall counts as level with its lower end but not its upper one, so no corner is counted twice.
pub spec fn is_level_with(wall: Wall, point: ExactPoint) -> Bool {
  (wall.from.y * point.scale > point.y) != (wall.to.y * point.scale > point.y)
}

pub spec fn is_right_of(wall: Wall, point: ExactPoint) -> Bool {
  is_level_with(wall, point) and (wall.to.y > wall.from.y) == (turn(wall.from, wall.to, point) > 0)
}

// Walk to the right from the point, and count the walls on the way out to the street. This is none
// if the walk starts on one of them.
pub spec fn walls_on_way_out(walls: [Wall], point: ExactPoint) -> Int? {
  if any wall in walls {
    is_level_with(wall, point) and turn(wall.from, wall.to, point) == 0
  } {
    return none
  }

  walls.count(wall => is_right_of(wall, point))
}

// Each wall on the way out leads onto the floor or off it, so from the floor there's an odd number.
pub spec fn is_floor(walls: [Wall], point: ExactPoint) -> Bool {
  is_on_grid(point) and walls_on_way_out(walls, point) is some(count) and count % 2 == 1
}

// In a shelf or in the street. A point on a wall may be this, or floor, or neither.
pub spec fn is_off_floor(walls: [Wall], point: ExactPoint) -> Bool {
  not is_on_grid(point) or (walls_on_way_out(walls, point) is some(count) and count % 2 == 0)
}
