import ./geometry { Point }
import ./samples { at, box, ring }

// A small grid, so that edges often run through corners and along each other.
type Small = Int where -1 <= it <= 7

fn square() -> Convex { Convex.rectangle(at(0, 0), at(6, 6)) }

fn region_of(corners: [Point]) -> List<Line> {
  List.filled_by(corners.size, i => Line.through(corners[i], corners[(i + 1) % corners.size]))
}

fn area_left(covers: [List<Point>]) -> F64 {
  uncovered(square(), covers.map(corners => region_of(corners))).sum(part => part.area())
}

test "a polygon avoids a region that it only touches, even if no edge of that parts them" {
  expect avoids(square(), region_of(box(6, 0, 9, 6)))
  expect avoids(square(), region_of(ring([(6, 3), (12, 0), (12, 6)])))
  expect not avoids(square(), region_of(ring([(5, 3), (12, 0), (12, 6)])))
  expect not avoids(square(), region_of(each(box(2, 2, 3, 3), box(-1, -1, 7, 7))))
}

test "regions that meet along an edge leave nothing between them" {
  expect area_left([]) == 36.0
  expect area_left([box(2, 2, 3, 3)]) == 35.0
  expect area_left([box(0, 0, 3, 6), box(4, 0, 6, 6)]) == 6.0
  halves = [ring([(0, 0), (6, 0), (6, 6)]), ring([(0, 0), (6, 6), (0, 6)])]
  expect uncovered(square(), halves.map(half => region_of(half))).is_empty()
}

test "all that's left has some area, and is outside every region" (
  triangles: List<[(Small, Small); 3]>,
) {
  covers = triangles.map(corners => region_of(corners.map(((x, y)) => at(x, y))))
  for part in uncovered(square(), covers) {
    expect part.area() > 0.0
    expect not covers.any(cover => cover.all(line => line.side(part.inner_point()) > 0))
  }
}
