// The rule of the puzzle, as a pupil would apply it with a ruler. It reads only the corners of the
// plan, and calls none of the code that it checks.
import math { tau }
import ./geometry { ExactPoint, Point, Position }
import ./shop { Shop }

// Probes stand on a much finer grid than the shop's, with this many steps to a square.
pub const fine = 1_000_003

pub data Probe { x: Int, y: Int }

pub fn Probe.exact(self) -> ExactPoint { ExactPoint { x: @x, y: @y, scale: fine } }

pub fn probe_near(x: F64, y: F64) -> Probe { Probe { x: nearest_step(x), y: nearest_step(y) } }

fn nearest_step(squares: F64) -> Int { (squares * F64(fine)).round().to_int() else panic("huge") }
fn probe_at(point: Point) -> Probe { Probe { x: point.x * fine, y: point.y * fine } }

fn turn(from: Probe, via: Probe, to: Probe) -> Int {
  ((via.x - from.x) * (to.y - from.y) - (via.y - from.y) * (to.x - from.x)).sign()
}

// True if the straight line from the lamp to the probe crosses no wall and no side of a shelf. The
// probe mustn't be exactly in line with the lamp and a corner.
pub fn sees(shop: Shop, lamp: Point, probe: Probe) -> Bool {
  eye = probe_at(lamp)
  for corners in [shop.outline] + shop.shelves {
    for index, corner in corners {
      (from, to) = (probe_at(corner), probe_at(corners[(index + 1) % corners.size]))
      is_between_ends = turn(eye, probe, from) != turn(eye, probe, to)
      if is_between_ends and turn(from, to, eye) != turn(from, to, probe) { return false }
    }
  }

  true
}

// `density` squared probes in each square, offset so that none is in line with two grid points.
pub fn probes(width: Int, height: Int, density: Int) -> List<Probe> {
  var found = List<Probe>()
  for column in 0..width * density {
    for row in 0..height * density {
      found.push(Probe {
        x: (column * fine + 414_213) / density,
        y: (row * fine + 732_051) / density,
      })
    }
  }

  found
}

// Probes all over a disc, out to just inside its rim.
pub fn probes_in_disc(center: Position, radius: F64) -> List<Probe> {
  List.filled_by(72, index => {
    (distance, angle) = (radius * F64(index % 3 + 1) / 3.001, (F64(index) + 0.3) / 72.0 * tau)
    probe_near(center.x + distance * angle.cos(), center.y + distance * angle.sin())
  })
}
