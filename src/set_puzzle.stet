// The job of setting a puzzle: saves its sheet, its key and any hint, and prints the answer.
import ./audit
import ./hint
import ./key
import ./lamps
import ./maker
import ./page_folder { PageFolder }
import ./puzzle_id { PuzzleId }
import ./sheet

pub fn run(id: PuzzleId, out: Path?, with_hint: Bool) {
  // The pages are drawn from the one puzzle that was made.
  claim maker.make.calls.size <= 1
  claim before key.draw(drawn, _) { audit.is_sound(drawn) }
  claim before key.draw(drawn, _) { last maker.make returned made and identical(drawn, made) }

  // A sheet gets its shop, its sockets and its id, and either no crosses or the hint's.
  claim before sheet.draw(plan, sockets, shown, crossed) {
    last maker.make(shown.seed, shown.lamp_count) returned made
      and identical(plan, made.division.shop)
      and sockets == made.division.reaches.map(reach => reach.lamp)
      and (crossed == 0 or crossed == hint.crossed_out(made))
  }

  // The printed line gets the same sockets as the hint's page.
  claim before hint.report(named) {
    last sheet.draw(crossed: named) returned _
      and last maker.make returned made
      and named == hint.crossed_out(made)
  }

  var folder = PageFolder.make(out, id)
  puzzle = maker.make(id.seed, id.lamp_count)
  (plan, sockets) = (puzzle.division.shop, puzzle.division.sockets())
  folder.save(:sheet, sheet.draw(plan, sockets, id))
  folder.save(:key, key.draw(puzzle, id))

  // These wait until every page is saved, so that a run that fails prints no answer.
  var lines: List<Text> = ["{id.caption()}: the answer is {lamps.names(puzzle.answer)}."]
  if with_hint {
    crossed = hint.crossed_out(puzzle)
    folder.save(:hint, sheet.draw(plan, sockets, id, crossed))
    lines.push(hint.report(crossed))
  }

  for line in lines { Console.print(line) }
}
