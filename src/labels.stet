// Finds places on a plan for letters and numbers, clear of the rings and of each other.
import math { tau }
import ./geometry { Point, Position }
import ./shop { Shop }

pub data Circle { center: Position, radius: F64 }

// How thick a ring is, with its white edges.
pub const ring_width = 0.22

// A ring is drawn just inside its circle, so that what keeps out of the circle is clear of the
// ring. This is the radius of the middle of its stroke.
pub fn Circle.ring_radius(self) -> F64 { @radius - ring_width / 2.0 }

// In squares. A letter, or a number of two digits, fits in this radius.
pub const label_radius = 0.65

// Pages leave this much room around the grid.
const margin = 0.8

const directions = 24

fn is_clear(place: Position, taken: [Circle]) -> Bool {
  inset = label_radius - margin
  inset <= place.x <= F64(shop.width) - inset
    and inset <= place.y <= F64(shop.height) - inset
    and taken.all(circle => place.distance_to(circle.center) >= circle.radius + label_radius)
}

// Places all around the circle, at each tenth of a square in a band. Band 0 is next to the circle.
fn places_in_band(circle: Circle, band: Int) -> List<Position> {
  var places = List<Position>()
  for tenths in 9 * band..9 * (band + 1) {
    distance = circle.radius + label_radius + 0.01 + F64(tenths) / 10.0
    for direction in 0..directions {
      angle = tau * F64(direction) / F64(directions)
      places.push(Position {
        x: circle.center.x + distance * angle.cos(),
        y: circle.center.y + distance * angle.sin(),
      })
    }
  }

  places
}

// A place for the circle's label, in the nearest band with room. It weighs merit against distance.
fn place_beside(circle: Circle, taken: [Circle], merit: fn(Position) -> F64) -> Position {
  for band in 0..shop.width {
    clear = places_in_band(circle, band).filter(place => is_clear(place, taken))
    return clear.max_by(place => 2.0 * merit(place) - place.distance_to(circle.center))
      else continue
  }

  panic("labels and rings can't fill a whole plan")
}

// How far a label is from the walls, until it's far enough not to touch one.
fn wall_gap(plan: Shop, place: Position) -> F64 { min(plan.distance_to_walls(place), 0.8) }

fn around_socket(socket: Point) -> Circle { Circle { center: socket.position(), radius: 0.4 } }

// A socket's letter goes on whichever side is furthest from the walls.
fn letter_position(plan: Shop, socket: Point) -> Position {
  center = socket.position()
  sides = [(0.68, 0.68), (-0.68, 0.68), (0.68, -0.68), (-0.68, -0.68), (0.85, 0.0), (-0.85, 0.0)]
  places = sides.map(((x, y)) => Position { x: center.x + x, y: center.y + y })
  places.max_by(place => min(plan.distance_to_walls(place), 1.0))
    else panic("there are sides to choose from")
}

// Each letter stands where it does on the sheet, unless a ring is in its way.
pub fn for_sockets(plan: Shop, sockets: [Point], rings: [Circle]) -> List<Position> {
  var places = sockets.map(socket => letter_position(plan, socket))
  for index, socket in sockets {
    if is_clear(places[index], rings) { continue }
    others = (places[..index] + places[index + 1..]).map(place => around_label(place))
    places[index] =
      place_beside(around_socket(socket), rings + others, place => wall_gap(plan, place))
  }

  places
}

fn around_label(center: Position) -> Circle { Circle { center, radius: label_radius } }

// The line from a circle to its number. It starts on a ring's stroke, and stops short of the
// digits.
pub fn pointer(circle: Circle, place: Position) -> (Position, Position) {
  distance = circle.center.distance_to(place)
  (
    circle.center.toward(place, circle.ring_radius() / distance),
    circle.center.toward(place, (distance - 0.5) / distance),
  )
}

fn along_pointer(circle: Circle, place: Position) -> List<Position> {
  (from, to) = pointer(circle, place)
  List.filled_by(6, index => from.toward(to, F64(index) / 5.0))
}

// How far a place is outside the nearest circle, until it's too far to seem to belong to that one.
fn circle_gap(circles: [Circle], place: Position) -> F64 {
  var gap = 1.2
  for circle in circles {
    gap = min(gap, place.distance_to(circle.center) - circle.radius)
  }

  gap
}

// A place for each circle's number, clear of the circles, the sockets and all the other labels.
pub fn for_circles(plan: Shop, sockets: [Point], circles: [Circle]) -> List<Position> {
  var taken = sockets.map(socket => around_socket(socket))
    + for_sockets(plan, sockets, circles).map(letter => around_label(letter))
  var places = List<Position>()
  for index, circle in circles {
    others = circles[..index] + circles[index + 1..]
    obstacles = others + copy taken
    with_pointer = Circle { ..circle, radius: circle.radius + 0.15 }
    best = place_beside(with_pointer, obstacles, place => {
      crossings = along_pointer(circle, place).count(step => circle_gap(obstacles, step) < 0.0)
      wall_gap(plan, place) + circle_gap(others, place) - F64(crossings)
    })

    taken.push(around_label(best))
    taken.append(along_pointer(circle, best).map(center => Circle { center, radius: 0.0 }))
    places.push(best)
  }

  places
}
