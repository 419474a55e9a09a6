// Compares convex polygons with regions. A region is all that's left of each of some lines.
import ./convex { Convex, any_holds }
import ./geometry { ExactPoint, Line }

// Includes the edges.
pub spec fn is_within(region: [Line], point: ExactPoint) -> Bool {
  every line in region { line.exact_side(point) >= 0 }
}

// Leaves out the edges.
pub spec fn is_inside(region: [Line], point: ExactPoint) -> Bool {
  every line in region { line.exact_side(point) > 0 }
}

// True if the polygon is outside the region, or only touches its edge.
pub fn avoids(shape: Convex, region: [Line]) -> Bool {
  claim if result {
    every point: ExactPoint {
      if shape.holds(point) { not is_inside(region, point) }
    }
  }

  if region.any(line => shape.lies_left_of(line.reversed())) { return true }

  var rest = copy shape
  for line in region {
    invariant every point: ExactPoint {
      if shape.holds(point) and is_inside(region, point) { rest.holds(point) }
    }

    if rest.lies_left_of(line.reversed()) { return true }
    if not rest.lies_left_of(line) { rest = rest.left_of(line) }
  }

  false
}

// The parts of the polygon that are outside the region.
fn outside(shape: Convex, region: [Line]) -> List<Convex> {
  claim every point: ExactPoint {
    if shape.holds(point) { is_within(region, point) or any_holds(result, point) }
  }

  if avoids(shape, region) { return [shape] }

  var parts = List<Convex>(), rest = copy shape
  for index, line in region {
    invariant every point: ExactPoint {
      if shape.holds(point) {
        any_holds(parts, point) or (rest.holds(point) and is_within(region[..index], point))
      }
    }

    if rest.lies_left_of(line) { continue }
    parts.push(rest.left_of(line.reversed()))
    rest = rest.left_of(line)
  }

  parts
}

// What's left of the polygon once all of the regions are taken away.
pub fn uncovered(shape: Convex, regions: [List<Line>]) -> List<Convex> {
  claim every point: ExactPoint {
    if shape.holds(point) {
      any_holds(result, point) or any region in regions { is_within(region, point) }
    }
  }

  var parts: List<Convex> = [shape]
  for region in regions {
    if parts.all(part => avoids(part, region)) { continue }
    parts = all_outside(parts, region)
  }

  parts
}

fn all_outside(shapes: [Convex], region: [Line]) -> List<Convex> {
  claim every point: ExactPoint {
    if any_holds(shapes, point) { is_within(region, point) or any_holds(result, point) }
  }

  var parts = List<Convex>()
  for shape in shapes { parts.append(outside(shape, region)) }

  parts
}
