// Checks a finished puzzle against its walls alone. The search cuts corners that are hard to prove,
// such as judging a whole piece by one point. These checks don't, and each is proved to be enough.
import ./beam { Beam }
import ./convex { Convex }
import ./disc { Disc }
import ./division { Division, Piece }
import ./dots { Dot }
import ./geometry { ExactPoint, Point }
import ./lamps { Lamps, Socket, socket_count }
import ./puzzle { Puzzle }
import ./regions
import ./ruler
import ./shadows
import ./shop { Wall }
import ./survey { Survey }

pub type Fault = missing_socket | false_reach | false_mark | hole_in_floor | false_dot

// All that's inside the beams is lit, and all that's outside them is dark. The first half is rule
// 3, which `Reach.of` claims too. This adds that no light is left out. It also goes by each beam's
// three lines, which are what decide whether a piece is lit, and says it in `ruler`'s words. It's
// only checked for the finished puzzle.
pub spec fn is_true_reach(beams: [Beam], walls: [Wall], lamp: Point) -> Bool {
  every point: ExactPoint {
    if ruler.is_on_grid(point) {
      (ruler.is_lit(walls, lamp, point) or every beam in beams { beam.depth_of(point) <= 0 })
        and (ruler.is_dark(walls, lamp, point) or any beam in beams { beam.depth_of(point) >= 0 })
    }
  }
}

fn hold_just_the_light(beams: [Beam], walls: [Wall], lamp: Point) -> Bool {
  claim if result { is_true_reach(beams, walls, lamp) }

  covers = beams.map(beam => beam.region())
  covers.all(cover => shadows.all_miss(walls, lamp, cover))
    and shadows.lit_parts(walls, lamp).all(part => regions.uncovered(part, covers).is_empty())
}

// The lamp lights all of the piece if the piece says that it does, and otherwise none of it.
pub spec fn is_marked_truly(piece: Piece, walls: [Wall], socket: Socket, lamp: Point) -> Bool {
  every point: ExactPoint {
    if piece.shape.holds(point) {
      if lamps.has(piece.lit_by, socket) {
        ruler.is_lit(walls, lamp, point)
      } else {
        ruler.is_dark(walls, lamp, point)
      }
    }
  }
}

fn has_true_marks(pieces: [Piece], walls: [Wall], socket: Socket, lamp: Point) -> Bool {
  claim if result {
    every piece in pieces { is_marked_truly(piece, walls, socket, lamp) }
  }

  cast = shadows.cast_by(walls, lamp)
  for index, piece in pieces {
    invariant every done in pieces[..index] { is_marked_truly(done, walls, socket, lamp) }

    if lamps.has(piece.lit_by, socket) {
      if not cast.all(shadow => regions.avoids(piece.shape, shadow)) { return false }
    } else {
      if not regions.uncovered(piece.shape, cast).is_empty() { return false }
    }
  }

  true
}

spec fn is_in_a_piece(pieces: [Piece], point: ExactPoint) -> Bool {
  any piece in pieces { piece.shape.holds(point) }
}

fn fill_all(pieces: [Piece], cells: [Convex]) -> Bool {
  claim if result {
    every point: ExactPoint {
      if convex.any_holds(cells, point) { is_in_a_piece(pieces, point) }
    }
  }

  covers = pieces.map(piece => piece.shape.edges())
  cells.all(cell => regions.uncovered(cell, covers).is_empty())
}

fn is_clear_of_all(disc: Disc, shapes: [Convex]) -> Bool {
  claim if result {
    every point: ExactPoint {
      if disc.holds(point) { not convex.any_holds(shapes, point) }
    }
  }

  shapes.all(shape => disc.is_clear_of(shape))
}

pub spec fn fits_on_floor(disc: Disc, walls: [Wall]) -> Bool {
  every point: ExactPoint {
    if disc.holds(point) { not ruler.is_off_floor(walls, point) }
  }
}

pub spec fn is_dark_all_over(disc: Disc, walls: [Wall], lamp: Point) -> Bool {
  every point: ExactPoint {
    if disc.holds(point) { ruler.is_dark(walls, lamp, point) }
  }
}

// The dot fits on the floor, and no light touches it but that of the sockets that it lists.
pub spec fn is_true_dot(disc: Disc, lit_by: Lamps, division: Division) -> Bool {
  fits_on_floor(disc, division.shop.walls) and every socket, reach in division.reaches {
    if socket < socket_count and not lamps.has(lit_by, socket) {
      is_dark_all_over(disc, division.shop.walls, reach.lamp)
    }
  }
}

fn are_true_dots(dots: [Dot], division: Division) -> Bool {
  require division.reaches.size <= socket_count

  claim if result {
    every dot in dots { is_true_dot(Disc.around(dot.center), dot.lit_by, division) }
  }

  walls = division.shop.walls
  off_floor = Survey.of(walls).off_floor
  for index, dot in dots {
    invariant every done in dots[..index] { fits_on_floor(Disc.around(done.center), walls) }

    disc = Disc.around(dot.center)
    if not disc.is_on_grid() or not is_clear_of_all(disc, off_floor) { return false }
  }

  for socket, reach in division.reaches {
    invariant every done in 0..socket {
      every dot in dots {
        lamps.has(dot.lit_by, done)
          or is_dark_all_over(Disc.around(dot.center), walls, division.reaches[done].lamp)
      }
    }

    lit = shadows.lit_parts(walls, reach.lamp)
    for index, dot in dots {
      invariant every done in dots[..index] {
        lamps.has(done.lit_by, socket)
          or is_dark_all_over(Disc.around(done.center), walls, reach.lamp)
      }

      if lamps.has(dot.lit_by, socket) { continue }
      if not is_clear_of_all(Disc.around(dot.center), lit) { return false }
    }
  }

  true
}

pub spec fn all_are_marked_truly(division: Division) -> Bool {
  division.reaches.size == socket_count and every socket in 0..socket_count {
    every piece in division.pieces {
      is_marked_truly(piece, division.shop.walls, socket, division.reaches[socket].lamp)
    }
  }
}

spec fn pieces_fill_floor(division: Division) -> Bool {
  every point: ExactPoint {
    if ruler.is_floor(division.shop.walls, point) { is_in_a_piece(division.pieces, point) }
  }
}

// What the claims of `Puzzle` take on trust about its pieces and its dots.
pub spec fn is_sound(puzzle: Puzzle) -> Bool {
  all_are_marked_truly(puzzle.division)
    and pieces_fill_floor(puzzle.division)
    and every reach in puzzle.division.reaches {
      is_true_reach(reach.beams, puzzle.division.shop.walls, reach.lamp)
    }
    and every dot in puzzle.spots + [puzzle.dark_corner] {
      is_true_dot(Disc.around(dot.center), dot.lit_by, puzzle.division)
    }
}

// Returns what's wrong with the puzzle, which can only come from a bug in the code that made it.
pub fn fault_in(puzzle: Puzzle) -> Fault? {
  claim if result is none { is_sound(puzzle) }

  division = puzzle.division
  if division.reaches.size != socket_count { return :missing_socket }

  for reach in division.reaches {
    if not hold_just_the_light(reach.beams, division.shop.walls, reach.lamp) { return :false_reach }
  }

  for socket, reach in division.reaches {
    if not has_true_marks(division.pieces, division.shop.walls, socket, reach.lamp) {
      return :false_mark
    }
  }

  if not fill_all(division.pieces, Survey.of(division.shop.walls).floor) { return :hole_in_floor }
  if not are_true_dots(puzzle.spots + [puzzle.dark_corner], division) { return :false_dot }

  none
}
