// Rules 1, 2, 4 and 5 of NOTES.md, in terms of the floor itself and not of its pieces. Each is
// proved for any puzzle that has passed its audit, as every one from `maker.make` has.
//
// The other rules are claimed beside their code, or only tested:
// - Rule 3, that light never passes through a wall, is claimed by `light.Reach.of`, and again by
//   `audit.fault_in` through `audit.is_true_reach`. The comments there say what each adds.
// - Rule 6, the most tempting answer, is a claim of the type `Puzzle`.
// - For rule 7, `set_puzzle.run` and `mark_class.run` claim what the sheets, the key and the
//   pupils' pages are given. What the pages then show is only tested.
// - Rule 8, the hint's, is claimed by `hint.crossed_out`, and by `set_puzzle.run` for the printed
//   line. That the sheet and the key stay the same is only tested.
// - For rule 10, `mark_class.run` claims that marking deletes nothing. The rest is only tested, and
//   so are rules 9 and 11.
import ./audit
import ./cover
import ./disc { Disc }
import ./division { Piece }
import ./geometry { ExactPoint }
import ./lamps { Lamps, socket_count }
import ./marking
import ./puzzle { Puzzle }
import ./ruler

// One of these lamps has a straight line to the point that passes through no wall.
spec fn is_lit_by(puzzle: Puzzle, chosen: Lamps, point: ExactPoint) -> Bool {
  any socket in 0..socket_count {
    lamps.has(chosen, socket)
      and puzzle.division.reaches.get(socket) is some(reach)
      and ruler.is_lit(puzzle.division.shop.walls, reach.lamp, point)
  }
}

// The straight line from each of these lamps to the point runs into a wall.
spec fn is_left_dark(puzzle: Puzzle, chosen: Lamps, point: ExactPoint) -> Bool {
  every socket in 0..socket_count {
    if lamps.has(chosen, socket) {
      puzzle.division.reaches.get(socket) is some(reach)
        and ruler.is_dark(puzzle.division.shop.walls, reach.lamp, point)
    }
  }
}

// All of the 3 mm dot is on the floor, and these lamps leave all of it dark.
spec fn is_dark_patch(puzzle: Puzzle, chosen: Lamps, dot: Disc) -> Bool {
  every point: ExactPoint {
    if dot.holds(point) {
      not ruler.is_off_floor(puzzle.division.shop.walls, point)
        and is_left_dark(puzzle, chosen, point)
    }
  }
}

spec fn lights_floor(puzzle: Puzzle, chosen: Lamps) -> Bool {
  every point: ExactPoint {
    if ruler.is_floor(puzzle.division.shop.walls, point) { is_lit_by(puzzle, chosen, point) }
  }
}

proof fn piece_speaks_for_point(puzzle: Puzzle, piece: Piece, chosen: Lamps, point: ExactPoint) {
  require audit.all_are_marked_truly(puzzle.division), puzzle.division.pieces.has(piece)
  require piece.shape.holds(point)
  claim if lamps.share_any(piece.lit_by, chosen) {
    is_lit_by(puzzle, chosen, point)
  } else {
    is_left_dark(puzzle, chosen, point)
  }

  division = puzzle.division
  prove every socket in 0..socket_count {
    audit.is_marked_truly(piece, division.shop.walls, socket, division.reaches[socket].lamp)
  }
}

proof fn missed_dot_is_dark(puzzle: Puzzle, dot: Disc, lit_by: Lamps, chosen: Lamps) {
  require puzzle.division.reaches.size == socket_count
  require audit.is_true_dot(dot, lit_by, puzzle.division), not lamps.share_any(lit_by, chosen)
  claim is_dark_patch(puzzle, chosen, dot)
}

proof fn lit_pieces_light_floor(puzzle: Puzzle, chosen: Lamps) {
  require audit.is_sound(puzzle), cover.lights_all(puzzle.division.pieces, chosen)
  claim lights_floor(puzzle, chosen)

  prove every point: ExactPoint {
    every piece in puzzle.division.pieces {
      if piece.shape.holds(point) { is_lit_by(puzzle, chosen, point) }
    }
  } by {
    piece_speaks_for_point(puzzle, piece, chosen, point)
  }
}

proof fn dark_piece_leaves_dark_patch(puzzle: Puzzle, chosen: Lamps) {
  require audit.is_sound(puzzle), not cover.lights_all(puzzle.division.pieces, chosen)
  claim any dot: Disc { is_dark_patch(puzzle, chosen, dot) }

  if puzzle.spots.first_where(dot => not lamps.share_any(dot.lit_by, chosen)) is some(dot) {
    missed_dot_is_dark(puzzle, Disc.around(dot.center), dot.lit_by, chosen)
  }
}

// Rule 1.
pub proof fn answer_lights_whole_floor(puzzle: Puzzle) {
  require audit.is_sound(puzzle)
  claim lights_floor(puzzle, puzzle.answer)

  lit_pieces_light_floor(puzzle, puzzle.answer)
}

// Rule 2.
pub proof fn no_other_set_as_small_does(puzzle: Puzzle, chosen: Lamps) {
  require audit.is_sound(puzzle)
  require chosen != puzzle.answer and lamps.count(chosen) <= lamps.count(puzzle.answer)
  claim any dot: Disc { is_dark_patch(puzzle, chosen, dot) }

  dark_piece_leaves_dark_patch(puzzle, chosen)
}

// Rule 4.
pub proof fn no_set_misses_only_a_sliver(puzzle: Puzzle, chosen: Lamps) {
  require audit.is_sound(puzzle)
  claim lights_floor(puzzle, chosen) or any dot: Disc { is_dark_patch(puzzle, chosen, dot) }

  if cover.lights_all(puzzle.division.pieces, chosen) {
    lit_pieces_light_floor(puzzle, chosen)
  } else {
    dark_piece_leaves_dark_patch(puzzle, chosen)
  }
}

// Rule 5: the key's ring is around a dark patch.
pub proof fn dark_corner_is_dark(puzzle: Puzzle) {
  require audit.is_sound(puzzle)
  claim is_dark_patch(puzzle, puzzle.tempting, Disc.around(puzzle.dark_corner.center))

  corner = puzzle.dark_corner
  missed_dot_is_dark(puzzle, Disc.around(corner.center), corner.lit_by, puzzle.tempting)
}

// Rule 5: for any lamps, the pieces that a page paints dark are dark, and the rest of the floor is
// lit.
pub proof fn dark_pieces_are_the_dark_floor(puzzle: Puzzle, chosen: Lamps, point: ExactPoint) {
  require audit.is_sound(puzzle)
  claim if any piece in puzzle.division.dark_pieces(chosen) { piece.shape.holds(point) } {
    is_left_dark(puzzle, chosen, point)
  } else if ruler.is_floor(puzzle.division.shop.walls, point) {
    is_lit_by(puzzle, chosen, point)
  }

  prove every piece in puzzle.division.pieces {
    if piece.shape.holds(point) {
      if lamps.share_any(piece.lit_by, chosen) {
        is_lit_by(puzzle, chosen, point)
      } else {
        is_left_dark(puzzle, chosen, point)
      }
    }
  } by {
    piece_speaks_for_point(puzzle, piece, chosen, point)
  }
}

// Rules 2 and 5: whatever the mark says about a pupil's light is true of the floor. That just the
// key's sockets are marked right is a claim of `marking.mark`.
pub proof fn marks_are_true(puzzle: Puzzle, chosen: Lamps) {
  require audit.is_sound(puzzle)
  claim match marking.mark(puzzle, chosen) {
    :right | :too_many_lamps => lights_floor(puzzle, chosen)
    :no_answer => chosen == 0
    :misses(missed) => every miss in missed {
      is_dark_patch(puzzle, chosen, Disc.around(miss.center))
    }
  }

  if cover.lights_all(puzzle.division.pieces, chosen) { lit_pieces_light_floor(puzzle, chosen) }
  prove every spot in puzzle.spots {
    if not lamps.share_any(spot.lit_by, chosen) {
      is_dark_patch(puzzle, chosen, Disc.around(spot.center))
    }
  } by {
    missed_dot_is_dark(puzzle, Disc.around(spot.center), spot.lit_by, chosen)
  }
}
