// Convex polygons that can be cut again and again with no rounding.
import ./geometry { ExactPoint, Line, Point, Position, Segment }

// A corner keeps the line of the edge that leaves it. New corners are made from those lines and not
// from older corners, so the numbers don't grow from one cut to the next.
data Corner { at: ExactPoint, onward: Line }

// The corners run counterclockwise, and enclose some area.
pub type Convex { corners: List<Corner> }

// The point is inside the polygon, or on an edge.
pub spec fn Convex.holds(self, point: ExactPoint) -> Bool {
  every corner in @corners { corner.onward.exact_side(point) >= 0 }
}

pub spec fn any_holds(parts: [Convex], point: ExactPoint) -> Bool {
  any part in parts { part.holds(point) }
}

pub fn Convex.rectangle(low: Point, high: Point) -> Convex {
  require low.x < high.x and low.y < high.y

  claim every point: ExactPoint {
    is_between_sides = low.x * point.scale <= point.x <= high.x * point.scale
    if is_between_sides and low.y * point.scale <= point.y <= high.y * point.scale {
      result.holds(point)
    }
  }

  points = [low, Point { x: high.x, y: low.y }, high, Point { x: low.x, y: high.y }]
  Convex {
    corners: List.filled_by(4, index => {
      Corner {
        at: points[index].exact(),
        onward: Line.through(points[index], points[(index + 1) % 4]),
      }
    }),
  }
}

pub fn Convex.outline(self) -> List<Position> { @corners.map(corner => corner.at.position()) }
pub fn Convex.area(self) -> F64 { geometry.signed_area(@outline()) }

pub fn Convex.edges(self) -> List<Line> {
  claim every point: ExactPoint {
    @holds(point) == every edge in result { edge.exact_side(point) >= 0 }
  }

  @corners.map(corner => corner.onward)
}

// Includes the edges.
pub fn Convex.contains(self, point: ExactPoint) -> Bool {
  @corners.all(corner => corner.onward.side(point) >= 0)
}

// A point strictly inside: the average of the corners, each weighted by its scale.
pub fn Convex.inner_point(self) -> ExactPoint {
  ExactPoint {
    x: @corners.sum(corner => corner.at.x),
    y: @corners.sum(corner => corner.at.y),
    scale: @corners.sum(corner => corner.at.scale),
  }
}

// If some length of the segment runs along an edge, this is where that length ends.
pub fn Convex.end_of_border(self, segment: Segment) -> ExactPoint? {
  direction = segment.line.direction()
  [one, other] = @corners.filter(corner => segment.line.side(corner.at) == 0) else return none
  is_in_order = geometry.lead(direction, other.at, one.at) > 0
  (first, last) = if is_in_order { (one.at, other.at) } else { (other.at, one.at) }
  if geometry.lead(direction, last, segment.from) <= 0 { return none }
  if geometry.lead(direction, first, segment.to) >= 0 { return none }
  if geometry.lead(direction, last, segment.to) < 0 { last } else { segment.to }
}

// True if the whole polygon is on the left of the line, or on it.
pub fn Convex.lies_left_of(self, line: Line) -> Bool {
  claim if result {
    every point: ExactPoint {
      if @holds(point) { line.exact_side(point) >= 0 }
    }
  }

  // Looking at the corners is enough, and quick. But the proof goes by the edges, which define the
  // polygon, so that it needn't assume that the corners are right.
  if @corners.any(corner => line.side(corner.at) < 0) { return false }
  for index, corner in @corners {
    if is_wedge_left_of(corner.onward, @corners[(index + 1) % @corners.size].onward, line) {
      return true
    }
  }

  false
}

// True if all that's left of two edges, which turn left where they meet, is left of the line too.
// That's so if the line's formula is a sum of theirs and a constant, with no negative weights.
fn is_wedge_left_of(first: Line, second: Line, line: Line) -> Bool {
  claim if result {
    every point: ExactPoint {
      if first.exact_side(point) >= 0 and second.exact_side(point) >= 0 {
        line.exact_side(point) >= 0
      }
    }
  }

  turn = first.a * second.b - first.b * second.a
  first_weight = line.a * second.b - line.b * second.a
  second_weight = first.a * line.b - first.b * line.a
  spare = turn * line.c - first_weight * first.c - second_weight * second.c
  prove every point: ExactPoint {
    turn * line.exact_side(point)
      == first_weight * first.exact_side(point)
        + second_weight * second.exact_side(point)
        + spare * point.scale
  }

  turn > 0 and first_weight >= 0 and second_weight >= 0 and spare >= 0
}

// True whenever the segment passes through the inside, and sometimes when it stops just short.
fn Convex.may_be_crossed_by(self, segment: Segment) -> Bool {
  direction = segment.line.direction()
  @corners.any(corner => segment.line.side(corner.at) > 0)
    and @corners.any(corner => segment.line.side(corner.at) < 0)
    and @corners.any(corner => geometry.lead(direction, corner.at, segment.from) > 0)
    and @corners.any(corner => geometry.lead(direction, corner.at, segment.to) < 0)
}

// The part on the left of a line that passes through the inside.
pub fn Convex.left_of(self, line: Line) -> Convex {
  claim every point: ExactPoint {
    if @holds(point) and line.exact_side(point) >= 0 { result.holds(point) }
  }

  var corners = List<Corner>()
  for index, corner in @corners {
    here = line.side(corner.at)
    next = line.side(@corners[(index + 1) % @corners.size].at)
    if here > 0 or (here == 0 and next > 0) { corners.push(corner) }
    if here >= 0 and next < 0 {
      corners.push(Corner { at: corner.onward.meet(line), onward: line })
    }

    if here < 0 and next > 0 {
      corners.push(Corner { ..corner, at: corner.onward.meet(line) })
    }
  }

  Convex { corners }
}

// Cuts the polygon into parts, so that none of the segments passes through the inside of a part.
pub fn Convex.cut(take self, segments: [Segment]) -> List<Convex> {
  // No point is lost.
  claim every point: ExactPoint {
    if (old self).holds(point) { any_holds(result, point) }
  }

  var parts: List<Convex> = [self]
  for segment in segments {
    invariant every point: ExactPoint {
      if (old self).holds(point) { any_holds(parts, point) }
    }

    for index in 0..parts.size {
      if not parts[index].may_be_crossed_by(segment) { continue }
      parts.push(parts[index].left_of(segment.line.reversed()))
      parts[index] = parts[index].left_of(segment.line)
    }
  }

  parts
}
