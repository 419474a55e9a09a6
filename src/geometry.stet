// Exact plane geometry, with y pointing up. Every line passes through two grid points, so the place
// where two lines meet is a fraction of small integers, and "which side?" never needs rounding.

// A point of the grid, or the step from one such point to another.
pub data Point { x: Int, y: Int }

pub fn Point.plus(self, step: Point) -> Point { Point { x: @x + step.x, y: @y + step.y } }
pub fn Point.minus(self, other: Point) -> Point { Point { x: @x - other.x, y: @y - other.y } }
pub fn Point.dot(self, other: Point) -> Int { @x * other.x + @y * other.y }

// Positive if `other` points to the left of this step, and negative if it points to the right.
pub fn Point.cross(self, other: Point) -> Int { @x * other.y - @y * other.x }

pub fn Point.exact(self) -> ExactPoint { ExactPoint { x: @x, y: @y, scale: 1 } }
pub fn Point.position(self) -> Position { @exact().position() }

// The point (x / scale, y / scale).
pub data ExactPoint { x: Int, y: Int, scale: Int } where scale > 0

pub fn ExactPoint.position(self) -> Position {
  Position { x: F64(@x) / F64(@scale), y: F64(@y) / F64(@scale) }
}

// A rounded point, for measuring and drawing. It never decides whether a place is lit.
pub data Position { x: F64, y: F64 }

pub fn Position.distance_to(self, other: Position) -> F64 {
  (across, up) = (other.x - @x, other.y - @y)
  (across * across + up * up).sqrt()
}

// The position that's this share of the way to another.
pub fn Position.toward(self, other: Position, share: F64) -> Position {
  Position { x: @x + share * (other.x - @x), y: @y + share * (other.y - @y) }
}

// The points where a·x + b·y + c is 0. The line has a direction, and that sum is positive on its
// left.
pub data Line { a: Int, b: Int, c: Int }

pub fn Line.through(from: Point, to: Point) -> Line {
  Line { a: from.y - to.y, b: to.x - from.x, c: from.cross(to) }
}

pub fn Line.direction(self) -> Point { Point { x: @b, y: -@a } }
pub fn Line.reversed(self) -> Line { Line { a: -@a, b: -@b, c: -@c } }

// Positive on the left of the line, 0 on it, and negative on its right.
pub fn Line.side(self, point: ExactPoint) -> Int { @a * point.x + @b * point.y + @c * point.scale }

// The same for claims, which are about points so fine that `side` would overflow.
pub spec fn Line.exact_side(self, point: ExactPoint) -> Int {
  @a * point.x + @b * point.y + @c * point.scale
}

pub fn Line.meet(self, other: Line) -> ExactPoint {
  require @a * other.b != @b * other.a

  scale = @a * other.b - @b * other.a
  ExactPoint {
    x: (@b * other.c - @c * other.b) * scale.sign(),
    y: (@c * other.a - @a * other.c) * scale.sign(),
    scale: scale.abs(),
  }
}

// The part of a line between two points on it. `from` comes first in the line's direction.
pub data Segment { line: Line, from: ExactPoint, to: ExactPoint }

pub fn Segment.between(from: Point, to: Point) -> Segment {
  Segment { line: Line.through(from, to), from: from.exact(), to: to.exact() }
}

// Positive if `first` is further than `second` in this direction, and 0 if they're level.
pub fn lead(direction: Point, first: ExactPoint, second: ExactPoint) -> Int {
  (direction.x * first.x + direction.y * first.y) * second.scale
    - (direction.x * second.x + direction.y * second.y) * first.scale
}

pub fn Segment.distance_to(self, point: Position) -> F64 {
  (from, to) = (@from.position(), @to.position())
  (across, up) = (to.x - from.x, to.y - from.y)
  along = ((point.x - from.x) * across + (point.y - from.y) * up) / (across * across + up * up)
  share = along.clamp(0.0, 1.0)  // Past either end, the nearest point is that end.
  point.distance_to(from.toward(to, share))
}

// The area inside a polygon, which is negative if its corners run clockwise.
pub fn signed_area(corners: [Position]) -> F64 {
  var twice = 0.0
  for index, corner in corners {
    next = corners[(index + 1) % corners.size]
    twice += corner.x * next.y - corner.y * next.x
  }

  twice / 2.0
}
