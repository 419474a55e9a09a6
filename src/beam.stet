// A triangle of light, and the check that no wall is in its way.
import ./geometry { ExactPoint, Line }
import ./regions
import ./shop { Wall }

// The light leaves the lamp between two rays, and ends on a wall.
pub type Beam {
  pub readonly right: Line,
  pub readonly left: Line,
  pub readonly wall: Line,
  pub readonly lamp: ExactPoint,
  pub readonly right_corner: ExactPoint,
  pub readonly left_corner: ExactPoint,
}

pub fn Beam.between(right: Line, left: Line, wall: Line) -> Beam {
  Beam {
    right,
    left,
    wall,
    lamp: right.meet(left),
    right_corner: right.meet(wall),
    left_corner: left.meet(wall),
  }
}

// Positive inside the beam, 0 on its edge, and negative outside it.
pub spec fn Beam.depth_of(self, point: ExactPoint) -> Int {
  min(min(@right.exact_side(point), -@left.exact_side(point)), @wall.exact_side(point))
}

pub fn Beam.region(self) -> List<Line> {
  claim every point: ExactPoint { regions.is_within(result, point) == (@depth_of(point) >= 0) }
  claim every point: ExactPoint { regions.is_inside(result, point) == (@depth_of(point) > 0) }

  [@right, @left.reversed(), @wall]
}

// Includes the edges.
pub fn Beam.contains(self, point: ExactPoint) -> Bool {
  @right.side(point) >= 0 and @left.side(point) <= 0 and @wall.side(point) >= 0
}

// The points inside a triangle are the averages of its corners with positive weights i, j and k.
// The points of a wall are the averages of its ends with weights s and t, which may be 0.
spec fn Beam.meets(self, wall: Wall, i: Int, j: Int, k: Int, s: Int, t: Int) -> Bool {
  i > 0
    and j > 0
    and k > 0
    and s >= 0
    and t >= 0
    and i * @lamp.x + j * @right_corner.x + k * @left_corner.x == s * wall.from.x + t * wall.to.x
    and i * @lamp.y + j * @right_corner.y + k * @left_corner.y == s * wall.from.y + t * wall.to.y
    and i * @lamp.scale + j * @right_corner.scale + k * @left_corner.scale == s + t
}

// No point of the wall is inside the beam.
pub spec fn Beam.stays_clear_of(self, wall: Wall) -> Bool {
  every i: Int, j: Int, k: Int, s: Int, t: Int { not @meets(wall, i, j, k, s, t) }
}

spec fn side(line: Line, x: Int, y: Int, scale: Int) -> Int {
  line.a * x + line.b * y + line.c * scale
}

// The beam is on the left of the fence and the wall is on its right. Both may touch it.
spec fn Beam.lies_across(self, fence: Line, wall: Wall) -> Bool {
  lamp = side(fence, @lamp.x, @lamp.y, @lamp.scale)
  right = side(fence, @right_corner.x, @right_corner.y, @right_corner.scale)
  left = side(fence, @left_corner.x, @left_corner.y, @left_corner.scale)
  lamp >= 0
    and right >= 0
    and left >= 0
    and lamp + right + left > 0
    and side(fence, wall.from.x, wall.from.y, 1) <= 0
    and side(fence, wall.to.x, wall.to.y, 1) <= 0
}

// An average of the beam's corners is strictly left of the fence, and one of the wall's ends isn't.
proof fn fence_keeps_apart(
  beam: Beam,
  fence: Line,
  wall: Wall,
  i: Int,
  j: Int,
  k: Int,
  s: Int,
  t: Int,
) {
  require beam.lies_across(fence, wall)
  claim not beam.meets(wall, i, j, k, s, t)

  if not beam.meets(wall, i, j, k, s, t) { return }
  (p, q, r) = (beam.lamp, beam.right_corner, beam.left_corner)
  in_beam = i * side(fence, p.x, p.y, p.scale)
    + j * side(fence, q.x, q.y, q.scale)
    + k * side(fence, r.x, r.y, r.scale)
  on_wall = s * side(fence, wall.from.x, wall.from.y, 1) + t * side(fence, wall.to.x, wall.to.y, 1)
  prove in_beam > 0
  prove on_wall <= 0
}

fn Beam.is_fenced_from(self, wall: Wall, fence: Line) -> Bool {
  claim if result { @stays_clear_of(wall) }

  if fence.side(wall.from.exact()) > 0 or fence.side(wall.to.exact()) > 0 { return false }
  (lamp, right, left) = (fence.side(@lamp), fence.side(@right_corner), fence.side(@left_corner))
  if lamp < 0 or right < 0 or left < 0 or lamp + right + left == 0 { return false }

  prove every i: Int, j: Int, k: Int, s: Int, t: Int { not @meets(wall, i, j, k, s, t) } by {
    fence_keeps_apart(self, fence, wall, i, j, k, s, t)
  }

  true
}

// If a triangle and a segment don't overlap, the line of one of their edges runs between them.
pub fn Beam.is_clear_of(self, wall: Wall) -> Bool {
  claim if result { @stays_clear_of(wall) }

  @is_fenced_from(wall, @right)
    or @is_fenced_from(wall, @left.reversed())
    or @is_fenced_from(wall, @wall)
    or @is_fenced_from(wall, wall.line())
    or @is_fenced_from(wall, wall.line().reversed())
}
