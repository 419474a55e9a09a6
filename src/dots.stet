// Tells darkness that a pupil can see from a sliver, by whether a round dot fits in it.
import ./division { Division, Piece }
import ./geometry { Position }
import ./lamps { Lamps, set_count }

// In squares. The puzzle sheet's squares are 6 mm, so there a dot is 3 mm across.
pub const radius = 0.25

// A disc that lies wholly on the floor, and the sockets whose light touches any part of it.
pub type Dot { pub readonly center: Position, pub readonly lit_by: Lamps }

// The center has to be in the piece. A socket that doesn't light the piece can then only touch the
// dot if one of its shadows ends within the radius.
fn dot_at(division: Division, piece: Piece, center: Position) -> Dot? {
  claim if result is some(dot) { lamps.is_subset(piece.lit_by, dot.lit_by) }

  if division.shop.distance_to_walls(center) < radius { return none }

  var lit_by = piece.lit_by
  for socket, reach in division.reaches {
    if reach.shadow_edges().any(edge => edge.distance_to(center) < radius) {
      lit_by |= lamps.only(socket)
    }
  }

  Dot { center, lit_by }
}

// The middle of the piece, and some places on the way from there to each corner.
fn places_to_try(piece: Piece) -> List<Position> {
  corners = piece.shape.outline()
  middle = Position {
    x: corners.sum(corner => corner.x) / F64(corners.size),
    y: corners.sum(corner => corner.y) / F64(corners.size),
  }

  [middle]
    + [0.25, 0.5, 0.75].flat_map(share => corners.map(corner => middle.toward(corner, share)))
}

// Looks for a dot that these lamps leave wholly dark, in the largest dark pieces first. It may miss
// a tight fit, which only rejects a room that would have been fair.
pub fn find_dark_dot(division: Division, chosen: Lamps) -> Dot? {
  claim if result is some(dot) { not lamps.share_any(dot.lit_by, chosen) }
  claim if result is some(dot) {
    any piece in division.pieces { lamps.is_subset(piece.lit_by, dot.lit_by) }
  }

  dark = division.pieces.filter(piece => not lamps.share_any(piece.lit_by, chosen))
  for piece in dark.sorted_by(piece => -piece.area) {
    for center in places_to_try(piece) {
      dot = dot_at(division, piece, center) else continue
      if not lamps.share_any(dot.lit_by, chosen) { return dot }
    }
  }

  none
}

// Any set of lamps that leaves a piece dark also leaves one of the dots dark.
pub spec fn expose_wrong_answers(dots: [Dot], pieces: [Piece]) -> Bool {
  every chosen in 0..set_count {
    every piece in pieces {
      lamps.share_any(piece.lit_by, chosen)
        or any dot in dots { not lamps.share_any(dot.lit_by, chosen) }
    }
  }
}

// Some piece is lit by exactly these sockets, and none by only some of them.
pub spec fn is_scarce(pieces: [Piece], set: Lamps) -> Bool {
  (any piece in pieces { piece.lit_by == set }) and every piece in pieces {
    if lamps.is_subset(piece.lit_by, set) { piece.lit_by == set }
  }
}

// There's one dot for each scarce set and no other, in the order that spots are numbered.
pub spec fn are_spots(dots: [Dot], pieces: [Piece]) -> Bool {
  (every dot in dots { is_scarce(pieces, dot.lit_by) })
    and (every piece in pieces {
      if is_scarce(pieces, piece.lit_by) {
        any dot in dots { dot.lit_by == piece.lit_by }
      }
    })
    and every index in 1..dots.size {
      lamps.rank(dots[index - 1].lit_by) < lamps.rank(dots[index].lit_by)
    }
}

// Returns none if some wrong answer would miss only a sliver.
pub fn find_spots(division: Division) -> List<Dot>? {
  claim if result is some(dots) { expose_wrong_answers(dots, division.pieces) }
  claim if result is some(dots) { are_spots(dots, division.pieces) }

  // The hardest case for a piece is that every socket which can't light it has a lamp. A dot that
  // stays dark then serves for all the others, so starting with the worst lit needs the fewest.
  lightings = division.pieces.map(piece => piece.lit_by).sorted_by(set => lamps.rank(set))
  var dots = List<Dot>()
  for index, lit_by in lightings {
    invariant every done in lightings[..index] {
      any dot in dots { lamps.is_subset(dot.lit_by, done) }
    }

    invariant every dot in dots { lightings[..index].has(dot.lit_by) }
    invariant every at in 1..dots.size {
      lamps.rank(dots[at - 1].lit_by) < lamps.rank(dots[at].lit_by)
    }

    if dots.any(dot => lamps.is_subset(dot.lit_by, lit_by)) { continue }

    // Any part of this set came earlier and would have left a dot, so the set is scarce. The new
    // dot's own piece is lit by no other socket, so it's lit by all of these.
    proof lamps.ranks_put_parts_first(lit_by)
    prove every other in lightings {
      if lamps.is_subset(other, lit_by) { other == lit_by }
    }

    prove is_scarce(division.pieces, lit_by)
    dot = try find_dark_dot(division, lamps.all_but(lit_by))
    prove lamps.is_subset(dot.lit_by, lit_by)
    prove dot.lit_by == lit_by
    dots.push(dot)
  }

  // So lamps that all miss a piece also miss that piece's dot.
  prove every piece in division.pieces {
    any dot in dots { lamps.is_subset(dot.lit_by, piece.lit_by) }
  }

  dots
}
