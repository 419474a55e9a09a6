import ./samples { at }

// A small grid, so that cuts often run through corners and along edges.
type Small = Int where -1 <= it <= 7

fn square() -> Convex { Convex.rectangle(at(0, 0), at(6, 6)) }

fn areas_after_cut(from: Point, to: Point) -> List<F64> {
  square().cut([Segment.between(from, to)]).map(part => part.area())
}

test "a cut through edges or corners makes two parts" {
  expect areas_after_cut(at(2, 0), at(2, 6)) == [12.0, 24.0]
  expect areas_after_cut(at(0, 0), at(6, 6)) == [18.0, 18.0]
}

test "a segment that only touches, or that points at the polygon from outside, cuts nothing" {
  expect areas_after_cut(at(0, 0), at(6, 0)) == [36.0]
  expect areas_after_cut(at(-1, 1), at(1, -1)) == [36.0]
  expect areas_after_cut(at(3, 6), at(3, 9)) == [36.0]
  expect areas_after_cut(at(3, 9), at(3, 6)) == [36.0]
}

fn border_end(from: Point, to: Point) -> Position? {
  square().end_of_border(Segment.between(from, to)).map(end => end.position())
}

test "a segment borders a polygon only if it shares some of an edge" {
  expect border_end(at(4, 0), at(9, 0)) is not none
  expect border_end(at(6, 0), at(9, 0)) is none and border_end(at(9, 0), at(6, 0)) is none
  expect border_end(at(-1, 1), at(1, -1)) is none
}

test "a border ends where the edge or the segment does, whichever is first" {
  expect border_end(at(4, 0), at(9, 0)) == at(6, 0).position()
  expect border_end(at(9, 0), at(4, 0)) == at(4, 0).position()
  expect border_end(at(9, 0), at(-2, 0)) == at(0, 0).position()
}

test "the parts fill the polygon, and no segment runs inside one" (
  cuts: List<(Small, Small, Small, Small)>,
) {
  ends =
    cuts.map(((x, y, to_x, to_y)) => (at(x, y), at(to_x, to_y))).filter(((from, to)) => from != to)
  parts = square().cut(ends.map(((from, to)) => Segment.between(from, to)))
  expect (parts.sum(part => part.area()) - 36.0).abs() < 1e-9
  for part in parts {
    expect part.area() > 0.0
    expect parts.count(other => other.contains(part.inner_point())) == 1

    // The proofs go by a polygon's edges, and it's drawn and measured by its corners.
    for index, corner in part.corners {
      next = part.corners[(index + 1) % part.corners.size]
      expect corner.onward.side(corner.at) == 0 and corner.onward.side(next.at) == 0
      expect part.contains(corner.at)
    }
  }

  for (from, to) in ends {
    for step in 0..=16 {
      point = ExactPoint {
        x: from.x * step + to.x * (16 - step),
        y: from.y * step + to.y * (16 - step),
        scale: 16,
      }

      expect not parts.any(part => part.corners.all(corner => corner.onward.side(point) > 0))
    }
  }
}

test "a polygon lies left of a line whenever its corners do" (
  ends: List<(Small, Small, Small, Small)>,
) {
  segments = ends.map(((x, y, to_x, to_y)) => Segment.between(at(x, y), at(to_x, to_y)))
  for part in square().cut(segments) {
    for line in segments.flat_map(segment => [segment.line, segment.line.reversed()]) {
      expect part.lies_left_of(line) == part.corners.all(corner => line.side(corner.at) >= 0)
    }
  }
}
