// A dot in exact numbers, so that the audit can prove what it does and doesn't touch.
import ./convex { Convex }
import ./geometry { ExactPoint, Line, Point, Position }
import ./ruler
import ./shop

const steps_per_square = 1_000_000

// The sheet promises a quarter of a square. This is 0.00006 mm less on paper, which allows for the
// rounding in the search. It mustn't come from `dots.radius`, which it's here to check.
const radius = 249_990

// The center, in steps.
pub data Disc { x: Int, y: Int }

pub fn Disc.around(center: Position) -> Disc {
  Disc { x: in_steps(center.x), y: in_steps(center.y) }
}

// A center that has to be clamped is off the grid either way.
fn in_steps(squares: F64) -> Int {
  (squares * F64(steps_per_square)).round().to_int_clamped(0, 100 * steps_per_square)
}

pub spec fn Disc.holds(self, point: ExactPoint) -> Bool {
  across = point.x * steps_per_square - @x * point.scale
  up = point.y * steps_per_square - @y * point.scale
  across * across + up * up <= radius * point.scale * radius * point.scale
}

proof fn smaller_square_has_smaller_root(small: Int, large: Int) {
  require large > 0, small * small < large * large
  claim small < large
}

// No step within a circle goes further in some direction than the radius does.
proof fn step_falls_short(a: Int, b: Int, across: Int, up: Int, scale: Int, reach: Int) {
  require scale > 0, reach > 0, reach * reach > radius * radius * (a * a + b * b)
  require across * across + up * up <= radius * scale * radius * scale
  claim a * across + b * up < reach * scale

  (along, aside) = (a * across + b * up, a * up - b * across)

  // The step's parts along the direction and across it make a right triangle with it.
  prove along * along + aside * aside == (a * a + b * b) * (across * across + up * up)
  prove aside * aside >= 0 and a * a + b * b >= 0 and scale * scale > 0
  mul_monotonic(across * across + up * up, radius * scale * radius * scale, a * a + b * b)
  smaller_square_has_smaller_root(along, reach * scale)
}

// A line that passes just beyond the disc in this direction, with the disc on its right.
fn Disc.fence(self, direction: Point) -> Line {
  claim every point: ExactPoint {
    if @holds(point) { result.exact_side(point) < 0 }
  }

  reach = (radius * radius * direction.dot(direction)).isqrt() + 1
  prove every point: ExactPoint {
    if @holds(point) {
      direction.x * (point.x * steps_per_square - @x * point.scale)
          + direction.y * (point.y * steps_per_square - @y * point.scale)
        < reach * point.scale
    }
  } by {
    across = point.x * steps_per_square - @x * point.scale
    up = point.y * steps_per_square - @y * point.scale
    step_falls_short(direction.x, direction.y, across, up, point.scale, reach)
  }

  Line {
    a: direction.x * steps_per_square,
    b: direction.y * steps_per_square,
    c: -(direction.x * @x + direction.y * @y + reach),
  }
}

// Only roughly, since any direction gives a true fence.
fn Disc.direction_to(self, place: Position) -> Point {
  angle =
    (place.y * F64(steps_per_square) - F64(@y)).atan2(place.x * F64(steps_per_square) - F64(@x))
  Point {
    x: (angle.cos() * 1000.0).to_int_clamped(-1000, 1000),
    y: (angle.sin() * 1000.0).to_int_clamped(-1000, 1000),
  }
}

// If the two are apart, a fence fits between the disc and the nearest edge or corner.
pub fn Disc.is_clear_of(self, shape: Convex) -> Bool {
  claim if result {
    every point: ExactPoint {
      if @holds(point) { not shape.holds(point) }
    }
  }

  for edge in shape.edges() {
    if shape.lies_left_of(@fence(Point { x: edge.a, y: edge.b })) { return true }
  }

  for corner in shape.outline() {
    if shape.lies_left_of(@fence(@direction_to(corner))) { return true }
  }

  false
}

pub fn Disc.is_on_grid(self) -> Bool {
  claim if result {
    every point: ExactPoint {
      if @holds(point) { ruler.is_on_grid(point) }
    }
  }

  margin = radius + 1
  prove every point: ExactPoint {
    if @holds(point) {
      (point.x * steps_per_square - @x * point.scale).abs() < margin * point.scale
        and (point.y * steps_per_square - @y * point.scale).abs() < margin * point.scale
    }
  } by {
    across = point.x * steps_per_square - @x * point.scale
    up = point.y * steps_per_square - @y * point.scale
    step_falls_short(1, 0, across, up, point.scale, margin)
    step_falls_short(-1, 0, across, up, point.scale, margin)
    step_falls_short(0, 1, across, up, point.scale, margin)
    step_falls_short(0, -1, across, up, point.scale, margin)
  }

  margin <= @x <= shop.width * steps_per_square - margin
    and margin <= @y <= shop.height * steps_per_square - margin
}
