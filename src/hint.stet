// Chooses the sockets that the easier sheet crosses out.
import ./dots { Dot }
import ./lamps { Lamps, Socket, socket_count }
import ./puzzle { Puzzle }

// The rival lights all the spots that the socket lights, and at least one more.
fn outclasses(spots: [Dot], rival: Socket, socket: Socket) -> Bool {
  spots.all(spot => lamps.has(spot.lit_by, rival) or not lamps.has(spot.lit_by, socket))
    and spots.any(spot => lamps.has(spot.lit_by, rival) and not lamps.has(spot.lit_by, socket))
}

fn outclassed(spots: [Dot]) -> Lamps {
  var found: Lamps = 0
  for socket in 0..socket_count {
    for rival in 0..socket_count {
      if outclasses(spots, rival, socket) { found |= lamps.only(socket) }
    }
  }

  found
}

pub fn crossed_out(puzzle: Puzzle) -> Lamps {
  hopeless = outclassed(puzzle.spots)
  if hopeless != lamps.all_but(puzzle.answer) { return hopeless }

  // Crossing them all out would give the answer away, so one that's tempting stays.
  spared = lamps.sockets(puzzle.tempting).first_where(socket => lamps.has(hopeless, socket))
    else panic("the tempting mistake has a socket that the answer doesn't")
  hopeless & lamps.all_but(lamps.only(spared))
}

pub fn report(crossed: Lamps) -> Text {
  "The hint crosses out {if crossed == 0 { "nothing" } else { lamps.names(crossed) }}."
}
