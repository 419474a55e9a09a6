// Chooses the sockets that the easier sheet crosses out.
import ./cover
import ./dots { Dot }
import ./lamps { Lamps, Socket, socket_count }
import ./puzzle { Puzzle }

// The rival lights all the spots that the socket lights, and at least one more.
spec fn is_outclassed_by(spots: [Dot], socket: Socket, rival: Socket) -> Bool {
  (every spot in spots {
    if lamps.has(spot.lit_by, socket) { lamps.has(spot.lit_by, rival) }
  })
    and any spot in spots {
      lamps.has(spot.lit_by, rival) and not lamps.has(spot.lit_by, socket)
    }
}

spec fn is_outclassed(spots: [Dot], socket: Socket) -> Bool {
  any rival in 0..socket_count { is_outclassed_by(spots, socket, rival) }
}

fn outclasses(spots: [Dot], rival: Socket, socket: Socket) -> Bool {
  claim result == is_outclassed_by(spots, socket, rival)

  spots.all(spot => lamps.has(spot.lit_by, rival) or not lamps.has(spot.lit_by, socket))
    and spots.any(spot => lamps.has(spot.lit_by, rival) and not lamps.has(spot.lit_by, socket))
}

fn outclassed(spots: [Dot]) -> Lamps {
  claim every socket in 0..socket_count {
    lamps.has(result, socket) == is_outclassed(spots, socket)
  }

  var found: Lamps = 0
  for socket in 0..socket_count {
    for rival in 0..socket_count {
      invariant every other in 0..socket_count {
        lamps.has(found, other)
          == if other == socket {
            any done in 0..rival { is_outclassed_by(spots, socket, done) }
          } else {
            other < socket and is_outclassed(spots, other)
          }
      }

      if outclasses(spots, rival, socket) { found |= lamps.only(socket) }
    }
  }

  found
}

// If a rival did outclass it, moving its lamp there would make a second answer.
proof fn answer_is_not_outclassed(puzzle: Puzzle, socket: Socket, rival: Socket) {
  require lamps.has(puzzle.answer, socket)
  claim not is_outclassed_by(puzzle.spots, socket, rival)

  if is_outclassed_by(puzzle.spots, socket, rival) {
    moved = (puzzle.answer & lamps.all_but(lamps.only(socket))) | lamps.only(rival)
    prove moved != puzzle.answer and lamps.count(moved) <= lamps.count(puzzle.answer)
    prove every spot in puzzle.spots { lamps.share_any(spot.lit_by, puzzle.answer) }
    prove every spot in puzzle.spots { lamps.share_any(spot.lit_by, moved) }
    prove cover.lights_all(puzzle.division.pieces, moved)
  }
}

pub fn crossed_out(puzzle: Puzzle) -> Lamps {
  // The pupil can still find the answer, and can't just copy the letters that are left.
  claim not lamps.share_any(result, puzzle.answer)
  claim socket_count - lamps.count(result) > lamps.count(puzzle.answer)

  // These are the outclassed sockets, less one if they're all that the answer doesn't have.
  claim lamps.is_subset(result, outclassed(puzzle.spots))
  claim if outclassed(puzzle.spots) == lamps.all_but(puzzle.answer) {
    lamps.count(result) == lamps.count(outclassed(puzzle.spots)) - 1
  } else {
    result == outclassed(puzzle.spots)
  }

  hopeless = outclassed(puzzle.spots)
  prove every socket in 0..socket_count {
    every rival in 0..socket_count {
      if lamps.has(puzzle.answer, socket) { not is_outclassed_by(puzzle.spots, socket, rival) }
    }
  } by {
    if lamps.has(puzzle.answer, socket) { answer_is_not_outclassed(puzzle, socket, rival) }
  }

  prove not lamps.share_any(hopeless, puzzle.answer)
  if hopeless != lamps.all_but(puzzle.answer) { return hopeless }

  // Crossing them all out would give the answer away, so one that's tempting stays.
  spared = lamps.sockets(puzzle.tempting).first_where(socket => lamps.has(hopeless, socket))
    else panic("the tempting mistake has a socket that the answer doesn't")
  hopeless & lamps.all_but(lamps.only(spared))
}

pub fn report(crossed: Lamps) -> Text {
  "The hint crosses out {if crossed == 0 { "nothing" } else { lamps.names(crossed) }}."
}
