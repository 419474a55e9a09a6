// Makes one puzzle, and saves its pages or marks a class's answers to it.
import cli
import io
import ./audit
import ./class_list
import ./hint
import ./key
import ./lamps
import ./maker
import ./marking
import ./messages { give_up, program, refuse }
import ./page_folder { PageFolder }
import ./puzzle_id { LampCount, PuzzleId, Seed }
import ./retry
import ./sheet
import ./spot_map

// Makes a sight-line puzzle: which few lamp sockets light the whole shop?
data Options {
  seed: Seed?,  // make this shop again (default: a new one)
  lamps: LampCount?,  // how many lamps the answer has: 3, 4 or 5 (default: 4)
  out: cli.File?,  // the folder to save in (default: the current one)
  hint: Bool,  // also save an easier sheet, with the hopeless sockets crossed out
  mark: cli.File?,  // mark the answers in this file, such as "Ana: ADHI" (needs --seed and --lamps)
}

Options is cli.Cli {
  seed as "-s --seed N",
  lamps as "-l --lamps N",
  out as "-o --out FOLDER",
  hint as "--hint",
  mark as "--mark FILE"
}

const usual_lamp_count = 4
const fresh_seeds = 1_000_000  // short enough to copy from a printed sheet

fn run(options: Options) {
  // The pages are drawn from the one puzzle that was made.
  claim maker.make.calls.size <= 1
  claim before key.draw(drawn, _) { audit.is_sound(drawn) }
  claim before key.draw(drawn, _) { last maker.make returned made and identical(drawn, made) }

  // A sheet gets its shop, its sockets and its id, and either no crosses or the hint's.
  claim before sheet.draw(plan, sockets, named, crossed) {
    last maker.make(named.seed, named.lamp_count) returned made
      and identical(plan, made.division.shop)
      and sockets == made.division.reaches.map(reach => reach.lamp)
      and (crossed == 0 or crossed == hint.crossed_out(made))
  }

  // The printed line gets the same sockets as the hint's page.
  claim before hint.report(named) {
    last sheet.draw(crossed: named) returned _
      and last maker.make returned made
      and named == hint.crossed_out(made)
  }

  id = PuzzleId {
    seed: options.seed else Random.below(fresh_seeds),
    lamp_count: options.lamps else usual_lamp_count,
  }

  var folder = PageFolder.make(options.out?.path(), id)
  puzzle = maker.make(id.seed, id.lamp_count)
  (plan, sockets) = (puzzle.division.shop, puzzle.division.sockets())
  folder.save(:sheet, sheet.draw(plan, sockets, id))
  folder.save(:key, key.draw(puzzle, id))

  // These wait until every page is saved, so that a run that fails prints no answer.
  var lines: List<Text> = ["{id.caption()}: the answer is {lamps.names(puzzle.answer)}."]
  if options.hint {
    crossed = hint.crossed_out(puzzle)
    folder.save(:hint, sheet.draw(plan, sockets, id, crossed))
    lines.push(hint.report(crossed))
  }

  for line in lines { Console.print(line) }
}

fn mark_class(file: Path, id: PuzzleId, out: Path?) {
  // Nothing is deleted, and the only file that's read is the class's.
  claim never uses files except [io.read_text, io.list_names, io.make_folders, io.save]
  claim before io.read_text(path, _) { path == file }

  // A file that's refused leaves nothing behind.
  claim before PageFolder.make(_, _) { class_list.parse returned _ }
  claim before PageFolder.save(_, _, _) { class_list.parse returned _ }

  // The class is marked against the audited puzzle that this seed makes.
  claim before marking.report(marked, _, _) {
    audit.is_sound(marked)
      and last maker.make(id.seed, id.lamp_count) returned made
      and identical(marked, made)
  }

  // A pupil's page gets that puzzle's floor, and the spots that were missed with their own lamps.
  claim before retry.draw(floor, pupil, missed, _) {
    last maker.make(id.seed, id.lamp_count) returned made
      and identical(floor, made.division)
      and marking.are_misses(missed, made, pupil.chosen)
  }

  pupils = class_list.parse(io.read_text(file))
  var folder = PageFolder.make(out, id)
  puzzle = maker.make(id.seed, id.lamp_count)
  miss_counts = marking.miss_counts(puzzle, pupils)
  folder.save(:spots, spot_map.draw(puzzle, miss_counts, id))
  for index, pupil in pupils {
    :misses(missed) = marking.mark(puzzle, pupil.chosen) else continue
    folder.save(:pupil(index + 1), retry.draw(puzzle.division, pupil, missed, id))
  }

  for line in marking.report(puzzle, pupils, id) { Console.print(line) }
  folder.report_out_of_date()
}

fn main() -> u8 {
  options = cli.read<Options>(program, reject_repeats: true) catch e { return cli.report(e) }
  {
    match (options.mark, options.seed, options.lamps) {
      (none, _, _) => run(options)
      _ if options.hint => return refuse("--hint can't be used with --mark")
      (some(file), some(seed), some(lamp_count)) =>
        mark_class(file.path(), PuzzleId { seed, lamp_count }, options.out?.path())
      (_, none, none) => return refuse("--mark needs --seed and --lamps")
      (_, none, _) => return refuse("--mark needs --seed")
      (_, _, none) => return refuse("--mark needs --lamps")
    }
  } catch e {
    return match e {
      class_list.BadLine(line) =>
        give_up(2, "line {line.number}: expected a name, a colon and letters from A to L")
      io.Error(reason) => give_up(1, "{reason}")
    }
  }

  0
}
