// Decides whether a shop and its sockets make a fair puzzle. Only a Puzzle can be drawn.
import ./cover
import ./division { Division }
import ./dots { Dot }
import ./lamps { Lamps }

pub type Rejection = no_single_answer | no_wrong_answer | sliver

pub type Puzzle {
  pub readonly division: Division,
  pub readonly answer: Lamps,
  pub readonly tempting: Lamps,
  pub readonly dark_corner: Dot,  // where the key points, to show that `tempting` is wrong
  pub readonly spots: List<Dot>,  // spot 1 is the first
}
  claim cover.is_answer(@division.pieces, @answer)
  claim cover.is_most_tempting(@division.pieces, @tempting, lamps.count(@answer))
  claim not lamps.share_any(@dark_corner.lit_by, @tempting)
  claim dots.expose_wrong_answers(@spots, @division.pieces)
  claim dots.are_spots(@spots, @division.pieces)

pub fn Puzzle.of(division: Division) -> Puzzle {
  answer = cover.find_answer(division.pieces) else fail Rejection.no_single_answer
  spots = dots.find_spots(division) else fail Rejection.sliver
  tempting = cover.find_most_tempting(division.pieces, lamps.count(answer))
    else fail Rejection.no_wrong_answer
  dark_corner = dots.find_dark_dot(division, tempting)
    else panic("the same search found a spot for every wrong answer")
  Puzzle { division, answer, tempting, dark_corner, spots }
}

pub fn Puzzle.lamp_count(self) -> Int { lamps.count(@answer) }
