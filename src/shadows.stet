// The shadows that a lamp's walls cast. `light` works out what's lit, and this goes the other way
// so as to check it.
import ./convex { Convex }
import ./geometry { ExactPoint, Line, Point }
import ./regions { is_inside, is_within }
import ./ruler
import ./shop { Wall }

// The region behind the wall. There's none if the lamp sees the wall edge on.
fn shadow_of(wall: Wall, lamp: Point) -> List<Line>? {
  claim every point: ExactPoint {
    if ruler.passes_through(wall, lamp, point) {
      result is some(shadow) and is_inside(shadow, point)
    }
  }

  claim every point: ExactPoint {
    if result is some(shadow) and is_within(shadow, point) { ruler.runs_into(wall, lamp, point) }
  }

  // The lamp and the wall make a triangle, and the point splits its area three ways.
  prove every point: ExactPoint {
    ruler.turn(wall.from, wall.to, point)
        + ruler.turn(lamp, wall.from, point)
        - ruler.turn(lamp, wall.to, point)
      == ruler.grid_turn(wall.from, wall.to, lamp) * point.scale
  }

  facing = wall.line().side(lamp.exact())
  if facing == 0 { return none }
  (right, left) = if facing > 0 { (wall.from, wall.to) } else { (wall.to, wall.from) }
  [Line.through(lamp, right), Line.through(left, lamp), Line.through(left, right)]
}

pub fn cast_by(walls: [Wall], lamp: Point) -> List<List<Line>> {
  claim every point: ExactPoint {
    ruler.is_lit(walls, lamp, point) or any shadow in result { is_inside(shadow, point) }
  }

  claim every point: ExactPoint {
    every shadow in result {
      if is_within(shadow, point) { ruler.is_dark(walls, lamp, point) }
    }
  }

  var shadows = List<List<Line>>()
  for wall in walls { shadows.push(shadow_of(wall, lamp) else continue) }

  shadows
}

fn grid() -> Convex {
  claim every point: ExactPoint {
    if ruler.is_on_grid(point) { result.holds(point) }
  }

  Convex.rectangle(Point { x: 0, y: 0 }, Point { x: shop.width, y: shop.height })
}

// The grid, less the shadows.
pub fn lit_parts(walls: [Wall], lamp: Point) -> List<Convex> {
  claim every point: ExactPoint {
    if ruler.is_on_grid(point) {
      convex.any_holds(result, point) or ruler.is_dark(walls, lamp, point)
    }
  }

  regions.uncovered(grid(), cast_by(walls, lamp))
}

// True if no shadow falls inside the region.
pub fn all_miss(walls: [Wall], lamp: Point, region: List<Line>) -> Bool {
  claim if result {
    every point: ExactPoint {
      if ruler.is_on_grid(point) and is_inside(region, point) { ruler.is_lit(walls, lamp, point) }
    }
  }

  whole = grid()
  cast = cast_by(walls, lamp)
  for index, shadow in cast {
    invariant every point: ExactPoint {
      if ruler.is_on_grid(point) and is_inside(region, point) {
        every done in cast[..index] { not is_inside(done, point) }
      }
    }

    if not regions.avoids(whole, copy region + shadow) { return false }
  }

  true
}
