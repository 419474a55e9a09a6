// Works out the polygon that one lamp lights.
import ./beam { Beam }
import ./geometry { ExactPoint, Line, Point, Position, Segment }
import ./shop { Shop, Wall }

// All that a lamp lights, as a fan of beams that runs counterclockwise around it.
pub type Reach { pub readonly lamp: Point, pub readonly beams: List<Beam> }

fn turns_less(first: Point, second: Point) -> Bool {
  (first_half, second_half) = ((first.y, first.x) < (0, 0), (second.y, second.x) < (0, 0))
  if first_half == second_half { first.cross(second) > 0 } else { second_half }
}

// A ray from the lamp through each corner of the shop, counterclockwise and with no repeats.
fn rays_to_corners(shop: Shop, lamp: Point) -> List<Line> {
  var directions = shop.walls.map(wall => {
    step = wall.from.minus(lamp)
    divisor = step.x.gcd(step.y)
    Point { x: step.x / divisor, y: step.y / divisor }
  })

  directions.sort_with(turns_less)
  directions.dedup()
  directions.map(direction => Line.through(lamp, lamp.plus(direction)))
}

// The first wall that's hit by a ray which passes through no corner.
fn first_wall_hit(shop: Shop, lamp: Point, direction: Point) -> Line {
  ray = Line.through(lamp, lamp.plus(direction))
  var nearest: Line? = none
  for wall in shop.walls {
    line = wall.line()
    is_spanned = ray.side(wall.from.exact()) < 0 and ray.side(wall.to.exact()) > 0
    if not is_spanned or line.side(lamp.exact()) <= 0 { continue }
    if nearest is some(other) and other.side(ray.meet(line)) <= 0 { continue }
    nearest = line
  }

  nearest else panic("the outer wall surrounds every lamp")
}

// No corner lies between two neighboring rays, so one wall stops all the light between them.
fn beams_from(shop: Shop, lamp: Point) -> List<Beam> {
  rays = rays_to_corners(shop, lamp)
  var beams = List<Beam>()
  for index, right in rays {
    left = rays[(index + 1) % rays.size]
    wall = first_wall_hit(shop, lamp, right.direction().plus(left.direction()))
    if edit beams.last() is some(previous) and previous.wall == wall {
      previous = Beam.between(previous.right, left, wall)
    } else {
      beams.push(Beam.between(right, left, wall))
    }
  }

  beams
}

pub fn Reach.of(shop: Shop, lamp: Point) -> Reach {
  require shop.is_open_floor(lamp)

  // Rule 3: light never passes through a wall or a shelf. Unlike `audit.is_true_reach`, this covers
  // every lamp that the search tries, and goes by each beam's corners, which are what the key
  // draws. It doesn't say that the beams hold all of the light.
  claim every beam in result.beams {
    every wall in shop.walls { beam.stays_clear_of(wall) }
  }

  beams = beams_from(shop, lamp)
  for beam in beams {
    for wall in shop.walls {
      if not beam.is_clear_of(wall) { panic("a beam of light passes through a wall") }
    }
  }

  Reach { lamp, beams }
}

// Includes the edge of the light.
pub fn Reach.contains(self, point: ExactPoint) -> Bool { @beams.any(beam => beam.contains(point)) }

// The corners of the lit polygon, counterclockwise.
pub fn Reach.outline(self) -> List<Position> {
  var corners =
    @beams.flat_map(beam => { [beam.right_corner.position(), beam.left_corner.position()] })

  corners.dedup()
  corners
}

// Where light meets shadow. Each edge starts at a corner, and runs straight away from the lamp.
pub fn Reach.shadow_edges(self) -> List<Segment> {
  var edges = List<Segment>()
  for index, beam in @beams {
    line = beam.left
    (before, after) = (beam.left_corner, @beams[(index + 1) % @beams.size].right_corner)
    lead = geometry.lead(line.direction(), after, before)
    if lead > 0 { edges.push(Segment { line, from: before, to: after }) }
    if lead < 0 { edges.push(Segment { line, from: after, to: before }) }
  }

  edges
}
