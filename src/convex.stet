// Convex polygons that can be cut again and again with no rounding.
import ./geometry { ExactPoint, Line, Point, Position, Segment }

// A corner keeps the line of the edge that leaves it. New corners are made from those lines and not
// from older corners, so the numbers don't grow from one cut to the next.
data Corner { at: ExactPoint, onward: Line }

// The corners run counterclockwise, and enclose some area.
pub type Convex { corners: List<Corner> }

pub fn Convex.rectangle(low: Point, high: Point) -> Convex {
  require low.x < high.x and low.y < high.y

  points = [low, Point { x: high.x, y: low.y }, high, Point { x: low.x, y: high.y }]
  Convex {
    corners: List.filled_by(4, index => {
      Corner {
        at: points[index].exact(),
        onward: Line.through(points[index], points[(index + 1) % 4]),
      }
    }),
  }
}

pub fn Convex.outline(self) -> List<Position> { @corners.map(corner => corner.at.position()) }
pub fn Convex.area(self) -> F64 { geometry.signed_area(@outline()) }

// Includes the edges.
pub fn Convex.contains(self, point: ExactPoint) -> Bool {
  @corners.all(corner => corner.onward.side(point) >= 0)
}

// A point strictly inside: the average of the corners, each weighted by its scale.
pub fn Convex.inner_point(self) -> ExactPoint {
  ExactPoint {
    x: @corners.sum(corner => corner.at.x),
    y: @corners.sum(corner => corner.at.y),
    scale: @corners.sum(corner => corner.at.scale),
  }
}

// True if some length of the segment runs along an edge.
pub fn Convex.borders(self, segment: Segment) -> Bool {
  direction = segment.line.direction()
  on_line = @corners.filter(corner => segment.line.side(corner.at) == 0)
  on_line.size == 2
    and on_line.any(corner => geometry.lead(direction, corner.at, segment.from) > 0)
    and on_line.any(corner => geometry.lead(direction, corner.at, segment.to) < 0)
}

// True whenever the segment passes through the inside, and sometimes when it stops just short.
fn Convex.may_be_crossed_by(self, segment: Segment) -> Bool {
  direction = segment.line.direction()
  @corners.any(corner => segment.line.side(corner.at) > 0)
    and @corners.any(corner => segment.line.side(corner.at) < 0)
    and @corners.any(corner => geometry.lead(direction, corner.at, segment.from) > 0)
    and @corners.any(corner => geometry.lead(direction, corner.at, segment.to) < 0)
}

// The part on the left of a line that passes through the inside.
fn Convex.left_of(self, line: Line) -> Convex {
  var corners = List<Corner>()
  for index, corner in @corners {
    here = line.side(corner.at)
    next = line.side(@corners[(index + 1) % @corners.size].at)
    if here > 0 or (here == 0 and next > 0) { corners.push(corner) }
    if here >= 0 and next < 0 {
      corners.push(Corner { at: corner.onward.meet(line), onward: line })
    }

    if here < 0 and next > 0 {
      corners.push(Corner { ..corner, at: corner.onward.meet(line) })
    }
  }

  Convex { corners }
}

// Cuts the polygon into parts, so that none of the segments passes through the inside of a part.
pub fn Convex.cut(take self, segments: [Segment]) -> List<Convex> {
  var parts: List<Convex> = [self]
  for segment in segments {
    for index in 0..parts.size {
      if not parts[index].may_be_crossed_by(segment) { continue }
      parts.push(parts[index].left_of(segment.line.reversed()))
      parts[index] = parts[index].left_of(segment.line)
    }
  }

  parts
}
