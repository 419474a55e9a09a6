// Checks a finished puzzle against its walls alone. The search cuts corners that are hard to prove,
// such as judging a whole piece by one point. These checks don't, and each is proved to be enough.
import ./convex { Convex }
import ./division { Division, Piece }
import ./geometry { ExactPoint, Point }
import ./lamps { Socket, socket_count }
import ./puzzle { Puzzle }
import ./regions
import ./ruler
import ./shadows
import ./shop { Wall }
import ./survey { Survey }

pub type Fault = missing_socket | false_mark | hole_in_floor

// The lamp lights all of the piece if the piece says that it does, and otherwise none of it.
spec fn is_marked_truly(piece: Piece, walls: [Wall], socket: Socket, lamp: Point) -> Bool {
  every point: ExactPoint {
    if piece.shape.holds(point) {
      if lamps.has(piece.lit_by, socket) {
        ruler.is_lit(walls, lamp, point)
      } else {
        ruler.is_dark(walls, lamp, point)
      }
    }
  }
}

fn has_true_marks(pieces: [Piece], walls: [Wall], socket: Socket, lamp: Point) -> Bool {
  claim if result {
    every piece in pieces { is_marked_truly(piece, walls, socket, lamp) }
  }

  cast = shadows.cast_by(walls, lamp)
  for index, piece in pieces {
    invariant every done in pieces[..index] { is_marked_truly(done, walls, socket, lamp) }

    if lamps.has(piece.lit_by, socket) {
      if not cast.all(shadow => regions.avoids(piece.shape, shadow)) { return false }
    } else {
      if not regions.uncovered(piece.shape, cast).is_empty() { return false }
    }
  }

  true
}

spec fn is_in_a_piece(pieces: [Piece], point: ExactPoint) -> Bool {
  any piece in pieces { piece.shape.holds(point) }
}

fn fill_all(pieces: [Piece], cells: [Convex]) -> Bool {
  claim if result {
    every point: ExactPoint {
      if convex.any_holds(cells, point) { is_in_a_piece(pieces, point) }
    }
  }

  covers = pieces.map(piece => piece.shape.edges())
  prove every point: ExactPoint {
    every cover in covers {
      if regions.is_within(cover, point) { is_in_a_piece(pieces, point) }
    }
  }

  cells.all(cell => regions.uncovered(cell, covers).is_empty())
}

spec fn all_are_marked_truly(division: Division) -> Bool {
  division.reaches.size == socket_count and every socket in 0..socket_count {
    every piece in division.pieces {
      is_marked_truly(piece, division.shop.walls, socket, division.reaches[socket].lamp)
    }
  }
}

spec fn pieces_fill_floor(division: Division) -> Bool {
  every point: ExactPoint {
    if ruler.is_floor(division.shop.walls, point) { is_in_a_piece(division.pieces, point) }
  }
}

// What the claims of `Puzzle` take on trust about the pieces.
pub spec fn is_sound(puzzle: Puzzle) -> Bool {
  all_are_marked_truly(puzzle.division) and pieces_fill_floor(puzzle.division)
}

// Returns what's wrong with the puzzle, which can only come from a bug in the code that made it.
pub fn fault_in(puzzle: Puzzle) -> Fault? {
  claim if result is none { is_sound(puzzle) }

  division = puzzle.division
  if division.reaches.size != socket_count { return :missing_socket }

  for socket, reach in division.reaches {
    invariant every done in 0..socket {
      every piece in division.pieces {
        is_marked_truly(piece, division.shop.walls, done, division.reaches[done].lamp)
      }
    }

    if not has_true_marks(division.pieces, division.shop.walls, socket, reach.lamp) {
      return :false_mark
    }
  }

  survey = Survey.of(division.shop.walls)
  if not fill_all(division.pieces, survey.floor) { return :hole_in_floor }

  none
}
