// Checks a finished puzzle against its walls alone. The search cuts corners that are hard to prove,
// such as judging a whole piece by one point. These checks don't, and each is proved to be enough.
import ./division { Division, Piece }
import ./geometry { ExactPoint, Point }
import ./lamps { Socket, socket_count }
import ./puzzle { Puzzle }
import ./regions
import ./ruler
import ./shadows
import ./shop { Wall }

pub type Fault = missing_socket | false_mark

// The lamp lights all of the piece if the piece says that it does, and otherwise none of it.
spec fn is_marked_truly(piece: Piece, walls: [Wall], socket: Socket, lamp: Point) -> Bool {
  every point: ExactPoint {
    if piece.shape.holds(point) {
      if lamps.has(piece.lit_by, socket) {
        ruler.is_lit(walls, lamp, point)
      } else {
        ruler.is_dark(walls, lamp, point)
      }
    }
  }
}

fn has_true_marks(pieces: [Piece], walls: [Wall], socket: Socket, lamp: Point) -> Bool {
  claim if result {
    every piece in pieces { is_marked_truly(piece, walls, socket, lamp) }
  }

  cast = shadows.cast_by(walls, lamp)
  for index, piece in pieces {
    invariant every done in pieces[..index] { is_marked_truly(done, walls, socket, lamp) }

    if lamps.has(piece.lit_by, socket) {
      if not cast.all(shadow => regions.avoids(piece.shape, shadow)) { return false }
    } else {
      if not regions.uncovered(piece.shape, cast).is_empty() { return false }
    }
  }

  true
}

// What the claims of `Puzzle` take on trust about the pieces.
pub spec fn is_sound(puzzle: Puzzle) -> Bool {
  division = puzzle.division
  division.reaches.size == socket_count and every socket in 0..socket_count {
    every piece in division.pieces {
      is_marked_truly(piece, division.shop.walls, socket, division.reaches[socket].lamp)
    }
  }
}

// Returns what's wrong with the puzzle, which can only come from a bug in the code that made it.
pub fn fault_in(puzzle: Puzzle) -> Fault? {
  claim if result is none { is_sound(puzzle) }

  division = puzzle.division
  if division.reaches.size != socket_count { return :missing_socket }

  for socket, reach in division.reaches {
    invariant every done in 0..socket {
      every piece in division.pieces {
        is_marked_truly(piece, division.shop.walls, done, division.reaches[done].lamp)
      }
    }

    if not has_true_marks(division.pieces, division.shop.walls, socket, reach.lamp) {
      return :false_mark
    }
  }

  none
}
