// Marks pupils' answers, and words the marks for the teacher.
import ./class_list { Pupil }
import ./cover
import ./darkness
import ./geometry { Position }
import ./lamps { Lamps }
import ./puzzle { Puzzle }
import ./puzzle_id { PuzzleId }

// A spot that an answer misses. It leaves out the spot's sockets, since the pupil gets to see it.
pub data Miss { number: Int, center: Position }

pub type Mark = right | too_many_lamps | no_answer | misses(List<Miss>)

// These are the spots that have none of the chosen sockets, each with its own number and place.
pub spec fn are_misses(missed: [Miss], puzzle: Puzzle, chosen: Lamps) -> Bool {
  (every miss in missed {
    1 <= miss.number <= puzzle.spots.size
      and not lamps.share_any(puzzle.spots[miss.number - 1].lit_by, chosen)
      and identical(miss.center, puzzle.spots[miss.number - 1].center)
  })
    and every index, spot in puzzle.spots {
      lamps.share_any(spot.lit_by, chosen) or any miss in missed { miss.number == index + 1 }
    }
}

fn missed_spots(puzzle: Puzzle, chosen: Lamps) -> List<Miss> {
  claim are_misses(result, puzzle, chosen)

  var missed = List<Miss>()
  for index, spot in puzzle.spots {
    if lamps.share_any(spot.lit_by, chosen) { continue }
    missed.push(Miss { number: index + 1, center: spot.center })
  }

  missed
}

pub fn mark(puzzle: Puzzle, chosen: Lamps) -> Mark {
  claim match result {
    :right => chosen == puzzle.answer
    :no_answer => chosen == 0
    :too_many_lamps => cover.lights_all(puzzle.division.pieces, chosen)
      and lamps.count(chosen) > lamps.count(puzzle.answer)
    :misses(missed) => chosen != 0 and missed.size > 0 and are_misses(missed, puzzle, chosen)
  }

  claim if chosen == puzzle.answer { result is :right }

  // Nobody who lights the whole floor is told that they missed a spot.
  claim if cover.lights_all(puzzle.division.pieces, chosen) { result is not :misses(_) }

  if chosen == puzzle.answer { return :right }
  if chosen == 0 { return :no_answer }
  missed = missed_spots(puzzle, chosen)
  if missed.is_empty() { :too_many_lamps } else { :misses(missed) }
}

// How many pupils missed each spot, starting with spot 1.
pub fn miss_counts(puzzle: Puzzle, pupils: [Pupil]) -> List<Int> {
  var counts = List.filled(puzzle.spots.size, 0)
  for pupil in pupils {
    :misses(missed) = mark(puzzle, pupil.chosen) else continue
    for miss in missed { counts[miss.number - 1] += 1 }
  }

  counts
}

// A control character could move a terminal's cursor, and write over another pupil's mark.
fn printable(name: Str) -> Text {
  var shown = ""
  for character in name.chars {
    is_control = character is '\u{0}'..='\u{1f}' | '\u{7f}'..='\u{9f}' and character != '\t'
    shown.push_char(if is_control { '\u{fffd}' } else { character })
  }

  shown
}

fn pupil_line(puzzle: Puzzle, pupil: Pupil) -> Text {
  letters = lamps.letters(pupil.chosen)
  verdict: Text = match mark(puzzle, pupil.chosen) {
    :right => "{letters} is right"
    :too_many_lamps => "{letters} lights it all, but with {lamps.count(pupil.chosen)} lamps"
    :no_answer => "no answer"
    :misses(missed) => {
      percent = darkness.percent_lit(puzzle.division, pupil.chosen)
      "{letters} lights {percent}, misses {lamps.listed(missed.map(miss => "{miss.number}"))}"
    }
  }

  "{printable(pupil.name)}: {verdict}"
}

// The lines to print: each pupil's mark, how many were right, and the spots that were missed.
pub fn report(puzzle: Puzzle, pupils: [Pupil], id: PuzzleId) -> List<Text> {
  var lines = pupils.map(pupil => pupil_line(puzzle, pupil))
  right = pupils.count(pupil => mark(puzzle, pupil.chosen) is :right)
  lines.push("{id.caption()}: {right} of {pupils.size} right.")

  counts = miss_counts(puzzle, pupils)
  for index in List.filled_by(counts.size, index => index).sorted_by(index => -counts[index]) {
    if counts[index] == 0 { break }
    letters = lamps.letters(puzzle.spots[index].lit_by)
    lines.push("Spot {index + 1}, lit by {letters}: missed by {counts[index]}")
  }

  lines
}
