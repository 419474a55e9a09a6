import ./geometry { Segment }
import ./model
import ./samples { at }

type Small = Int where 0 <= it <= 8

fn square() -> Convex { Convex.rectangle(at(2, 2), at(6, 6)) }
fn disc_at(x: F64, y: F64) -> Disc { Disc.around(Position { x, y }) }

test "a disc may touch an edge or a corner, but not overlap it" {
  expect disc_at(6.25, 4.0).is_clear_of(square()) and disc_at(6.15, 6.2).is_clear_of(square())
  expect not disc_at(6.2499, 4.0).is_clear_of(square())
  expect not disc_at(6.15, 6.1999).is_clear_of(square())
  expect not disc_at(4.0, 4.0).is_clear_of(square())
}

test "a disc may touch the edge of the grid, but not cross it" {
  expect disc_at(0.25, 0.25).is_on_grid() and disc_at(29.75, 25.75).is_on_grid()
  (x, y) = each((0.2499, 9.0), (9.0, 0.2499), (29.7501, 9.0), (9.0, 25.7501), (-9.0, 9.0))
  expect not disc_at(x, y).is_on_grid()
}

// Otherwise the audit could stop a puzzle that the search rightly passed.
test "a disc is clear of any polygon that's a quarter of a square from its center" (
  cuts: List<(Small, Small, Small, Small)>,
  degrees: u16,
) {
  segments = cuts.map(((x, y, to_x, to_y)) => Segment.between(at(x, y), at(to_x, to_y)))
  for part in square().cut(segments) {
    // Slide the disc out from a corner until it only just clears the polygon.
    start = part.outline()[0]
    angle = F64(degrees).to_radians()
    far = Position { x: start.x + 1.7 * angle.cos(), y: start.y + 1.7 * angle.sin() }
    if gap_between(part, far) < 0.25 { continue }
    var low = 0.0, high = 1.0
    for _ in 0..50 {
      middle = (low + high) / 2.0
      if gap_between(part, start.toward(far, middle)) < 0.25 { low = middle } else { high = middle }
    }

    expect Disc.around(start.toward(far, high)).is_clear_of(part)
  }
}

fn gap_between(shape: Convex, place: Position) -> F64 {
  point = model.probe_near(place.x, place.y).exact()
  if shape.contains(point) { return 0.0 }
  edges = shape.edges()
  gaps = List.filled_by(edges.size, i => {
    (before, after) = (edges[(i + edges.size - 1) % edges.size], edges[(i + 1) % edges.size])
    Segment { line: edges[i], from: before.meet(edges[i]), to: edges[i].meet(after) }.distance_to(
      place
    )
  })

  gaps.min() else panic("a polygon has edges")
}
