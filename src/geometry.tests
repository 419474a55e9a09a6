import ./samples { at }

type Small = Int where -30 <= it <= 30

expect Line.through(at(0, 0), at(4, 0)).side(at(9, 1).exact()) > 0
expect Line.through(at(0, 0), at(4, 0)).side(at(9, -1).exact()) < 0
expect Line.through(at(1, 2), at(4, 0)).direction() == at(3, -2)

test "two lines meet at a point that's exactly on both" (ends: [(Small, Small); 4]) {
  points = ends.map(((x, y)) => at(x, y))
  (first, second) = (Line.through(points[0], points[1]), Line.through(points[2], points[3]))
  if first.direction().cross(second.direction()) == 0 { return }
  expect first.side(first.meet(second)) == 0 and second.side(first.meet(second)) == 0
}

test "the distance to a segment is to its nearest point, which may be an end" {
  segment = Segment.between(at(1, 1), at(5, 1))
  expect segment.distance_to(at(3, 3).position()) == 2.0
  expect segment.distance_to(at(8, 5).position()) == 5.0
  expect segment.distance_to(at(0, 1).position()) == 1.0
}

expect signed_area([at(0, 0), at(4, 0), at(0, 3)].map(point => point.position())) == 6.0
expect signed_area([at(0, 0), at(0, 3), at(4, 0)].map(point => point.position())) == -6.0
