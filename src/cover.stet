// Finds the right answer, and the best of the wrong ones, by trying every set of sockets.
import ./division { Piece }
import ./lamps { Lamps, set_count }

pub fn lights_all(pieces: [Piece], chosen: Lamps) -> Bool {
  claim result == every piece in pieces { lamps.share_any(piece.lit_by, chosen) }

  pieces.all(piece => lamps.share_any(piece.lit_by, chosen))
}

// The set lights every piece, and any other set that does has more lamps.
pub spec fn is_answer(pieces: [Piece], answer: Lamps) -> Bool {
  lights_all(pieces, answer) and every other in 0..set_count {
    if other != answer and lights_all(pieces, other) { lamps.count(other) > lamps.count(answer) }
  }
}

// Returns none if no set lights the floor, or if two tie for the smallest.
pub fn find_answer(pieces: [Piece]) -> Lamps? {
  claim if result is some(answer) { is_answer(pieces, answer) }
  claim if result is none {
    every chosen in 0..set_count { not is_answer(pieces, chosen) }
  }

  var best: Lamps? = none, rival: Lamps? = none
  for chosen in 0..set_count {
    invariant if best is some(smallest) { smallest < chosen and lights_all(pieces, smallest) }
    invariant if rival is some(tied) {
      lights_all(pieces, tied)
        and best is some(smallest)
        and tied != smallest
        and lamps.count(tied) == lamps.count(smallest)
    }

    invariant every other in 0..chosen {
      if lights_all(pieces, other) {
        best is some(smallest)
          and lamps.count(other) >= lamps.count(smallest)
          and (other == smallest or lamps.count(other) > lamps.count(smallest) or rival is not none)
      }
    }

    if best is some(smallest) and lamps.count(chosen) > lamps.count(smallest) { continue }
    if not lights_all(pieces, chosen) { continue }
    if best is some(smallest) and lamps.count(chosen) == lamps.count(smallest) {
      rival = chosen
    } else {
      best = chosen
      rival = none
    }
  }

  if rival is none { best } else { none }
}

pub spec fn area_missed(pieces: [Piece], chosen: Lamps) -> Int {
  pieces.filter(piece => not lamps.share_any(piece.lit_by, chosen)).sum(piece => piece.area)
}

pub fn dark_area(pieces: [Piece], chosen: Lamps) -> Int {
  claim result == area_missed(pieces, chosen)

  pieces.sum(piece => if lamps.share_any(piece.lit_by, chosen) { 0 } else { Int(piece.area) })
}

pub fn is_wrong_answer(pieces: [Piece], chosen: Lamps, lamp_count: Int) -> Bool {
  lamps.count(chosen) == lamp_count and not lights_all(pieces, chosen)
}

// The set has this many lamps and leaves some floor dark, but no other such set leaves less.
pub spec fn is_most_tempting(pieces: [Piece], tempting: Lamps, lamp_count: Int) -> Bool {
  is_wrong_answer(pieces, tempting, lamp_count) and every other in 0..set_count {
    if is_wrong_answer(pieces, other, lamp_count) {
      area_missed(pieces, other) >= area_missed(pieces, tempting)
    }
  }
}

// Returns none if every set of that size lights the floor.
pub fn find_most_tempting(pieces: [Piece], lamp_count: Int) -> Lamps? {
  claim if result is some(tempting) { is_most_tempting(pieces, tempting, lamp_count) }
  claim if result is none {
    every chosen in 0..set_count { not is_wrong_answer(pieces, chosen, lamp_count) }
  }

  var best: Lamps? = none, least_dark = 0
  for chosen in 0..set_count {
    invariant if best is some(tempting) {
      is_wrong_answer(pieces, tempting, lamp_count) and least_dark == area_missed(pieces, tempting)
    }

    invariant every other in 0..chosen {
      if is_wrong_answer(pieces, other, lamp_count) {
        best is not none and area_missed(pieces, other) >= least_dark
      }
    }

    if not is_wrong_answer(pieces, chosen, lamp_count) { continue }
    dark = dark_area(pieces, chosen)
    if best is none or dark < least_dark {
      best = chosen
      least_dark = dark
    }
  }

  best
}
