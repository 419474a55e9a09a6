// The plan of a shop: an outer wall, and shelves that stand free inside it.
import ./convex { Convex }
import ./geometry { ExactPoint, Line, Point, Position, Segment }

// Every shop fits on a grid of this many squares.
pub const width = 30
pub const height = 26

// A straight stretch of the outer wall, or one side of a shelf. The floor is on its left.
pub data Wall { from: Point, to: Point }

pub fn Wall.line(self) -> Line { Line.through(@from, @to) }
pub fn Wall.segment(self) -> Segment { Segment.between(@from, @to) }

fn Wall.straddles(self, line: Line) -> Bool {
  line.side(@from.exact()).sign() * line.side(@to.exact()).sign() < 0
}

fn Wall.has(self, point: Point) -> Bool {
  @line().side(point.exact()) == 0 and @from.minus(point).dot(@to.minus(point)) <= 0
}

fn Wall.crosses(self, other: Wall) -> Bool { @straddles(other.line()) and other.straddles(@line()) }

// The least distance between two walls.
pub fn Wall.gap_to(self, other: Wall) -> F64 {
  if @crosses(other) { return 0.0 }
  min(@nearest_end(other), other.nearest_end(self))
}

fn Wall.nearest_end(self, other: Wall) -> F64 {
  min(@segment().distance_to(other.from.position()), @segment().distance_to(other.to.position()))
}

// The walls that join these corners in order, and the last to the first.
pub fn walls_around(corners: [Point]) -> List<Wall> {
  claim result == sides_of(corners)

  List.filled_by(corners.size, index => {
    Wall { from: corners[index], to: corners[(index + 1) % corners.size] }
  })
}

// Counts the walls to the right of a point that isn't on one.
fn encloses(walls: [Wall], point: ExactPoint) -> Bool {
  crossings = walls.count(wall => {
    rises = wall.to.y * point.scale > point.y
    spans = rises != (wall.from.y * point.scale > point.y)
    spans and rises == (wall.line().side(point) > 0)
  })

  crossings % 2 == 1
}

// True if walls meet only where one ends and the next begins.
fn meet_only_at_corners(walls: [Wall]) -> Bool {
  walls.all(wall => {
    walls.count(other => other.has(wall.from)) == 2 and not walls.any(other => other.crosses(wall))
  })
}

fn is_ring_on_grid(corners: [Point]) -> Bool {
  corners.all(corner => 0 <= corner.x <= width and 0 <= corner.y <= height)
    and geometry.signed_area(corners.map(corner => corner.position())) > 0.0
}

pub type Shop {
  pub readonly outline: List<Point>,
  pub readonly shelves: List<List<Point>>,
  pub readonly walls: List<Wall>,  // the outer wall, and then the sides of the shelves
}
  // The walls that stop the light are the ones that are drawn.
  claim are_walls_of(@walls, @outline, @shelves)

spec fn sides_of(corners: [Point]) -> [Wall] {
  range_list(0, corners.size).map(index => {
    Wall { from: corners[index], to: corners[(index + 1) % corners.size] }
  })
}

spec fn are_walls_of(walls: [Wall], outline: [Point], shelves: [List<Point>]) -> Bool {
  walls == sides_of(outline) + shelves.flat_map(shelf => sides_of(shelf.reversed()))
}

// Each list of corners runs counterclockwise. Returns none if the plan is off the grid, if walls
// touch or cross, or if a shelf isn't on the floor.
pub fn Shop.of(take outline: List<Point>, take shelves: List<List<Point>>) -> Shop? {
  if not is_ring_on_grid(outline) { return none }
  if not shelves.all(shelf => is_ring_on_grid(shelf)) { return none }

  walls = walls_around(outline) + shelves.flat_map(shelf => walls_around(shelf.reversed()))
  if not meet_only_at_corners(walls) { return none }

  for shelf in shelves {
    others = walls.filter(wall => not shelf.has(wall.from))
    is_inside = encloses(walls_around(outline), shelf[0].exact())
    if not is_inside or not encloses(others, shelf[0].exact()) { return none }
  }

  Shop { outline, shelves, walls }
}

// True for a point of the floor, and false for one that's on a wall.
pub fn Shop.is_open_floor(self, point: Point) -> Bool {
  not @walls.any(wall => wall.has(point)) and encloses(@walls, point.exact())
}

pub fn Shop.distance_to_walls(self, point: Position) -> F64 {
  @walls.map(wall => wall.segment().distance_to(point)).min() else panic("a shop has walls")
}

// The floor, as convex parts that don't overlap.
pub fn Shop.floor(self) -> List<Convex> {
  grid = Convex.rectangle(Point { x: 0, y: 0 }, Point { x: width, y: height })
  parts = grid.cut(@walls.map(wall => wall.segment()))
  parts.filter(part => encloses(@walls, part.inner_point()))
}
