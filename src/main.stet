// Makes one puzzle, and saves its pages or marks a class's answers to it.
import cli
import io
import markup
import ./audit
import ./class_list
import ./hint
import ./key
import ./lamps { Lamps }
import ./maker
import ./marking
import ./messages { give_up, program, refuse }
import ./puzzle_id { LampCount, PuzzleId, Seed }
import ./retry
import ./sheet
import ./spot_map

// Makes a sight-line puzzle: which few lamp sockets light the whole shop?
data Options {
  seed: Seed?,  // make this shop again (default: a new one)
  lamps: LampCount?,  // how many lamps the answer has: 3, 4 or 5 (default: 4)
  out: cli.File?,  // the folder to save in (default: the current one)
  hint: Bool,  // also save an easier sheet, with the hopeless sockets crossed out
  mark: cli.File?,  // mark the answers in this file, such as "Ana: ADHI" (needs --seed and --lamps)
}

Options is cli.Cli {
  seed as "-s --seed N",
  lamps as "-l --lamps N",
  out as "-o --out FOLDER",
  hint as "--hint",
  mark as "--mark FILE"
}

const usual_lamp_count = 4
const fresh_seeds = 1_000_000  // short enough to copy from a printed sheet

fn make_folder(out: cli.File?) -> Path {
  folder: Path = out?.path() else "."
  if out is not none { io.make_folders(folder) }
  folder
}

fn file_stem(id: PuzzleId) -> Text { "shop-{id.seed}-{id.lamp_count}-lamps" }

fn pupil_file(stem: Str, number: Int) -> Text { "{stem}-pupil-{number}.svg" }

// The number of the pupil whose page would be saved under just this name.
fn pupil_number(stem: Str, name: Str) -> Int? {
  digits = try name.strip_prefix("{stem}-pupil-")
  number = try digits.trim_suffix(".svg").parse_digits(10)
  if number >= 1 and name == pupil_file(stem, number) { number } else { none }
}

// Names the pupils' pages in the folder, other than those with the numbers that were just saved.
fn report_out_of_date(folder: Path, stem: Str, saved: Set<Int>) {
  names = io.list_names(folder) catch e {
    messages.warn("couldn't look for pages that are out of date: {e}")
    return
  }

  for number in names.filter_map(name => pupil_number(stem, name)).sorted() {
    if not saved.has(number) { Console.print("Out of date: {pupil_file(stem, number)}") }
  }
}

fn save(folder: Path, name: Str, page: Html) {
  io.save("{folder}/{name}", page.xml())
  Console.print("Saved {name}")
}

fn run(options: Options) {
  // The pages are drawn from the one puzzle that was made. The sheet gets its shop and its
  // sockets, and otherwise only the two numbers that it was made from.
  claim maker.make.calls.size <= 1
  claim before key.draw(drawn, _) { audit.is_sound(drawn) }
  claim before key.draw(drawn, _) { last maker.make returned made and identical(drawn, made) }
  claim before sheet.draw(plan, sockets, id) {
    last maker.make(id.seed, id.lamp_count) returned made
      and identical(plan, made.division.shop)
      and sockets == made.division.reaches.map(reach => reach.lamp)
  }

  // So does the hint, with the sockets to cross out. The ordinary sheet is drawn with none.
  claim before sheet.draw_with_hint(plan, sockets, crossed, id) {
    last maker.make(id.seed, id.lamp_count) returned made
      and identical(plan, made.division.shop)
      and sockets == made.division.reaches.map(reach => reach.lamp)
      and (crossed == 0 or crossed == hint.crossed_out(made))
  }

  // The printed line gets the same sockets as the hint's page.
  claim before hint.report(named) {
    last sheet.draw_with_hint(crossed: named) returned _
      and last maker.make returned made
      and named == hint.crossed_out(made)
  }

  folder = make_folder(options.out)
  id = PuzzleId {
    seed: options.seed else Random.below(fresh_seeds),
    lamp_count: options.lamps else usual_lamp_count,
  }

  puzzle = maker.make(id.seed, id.lamp_count)
  name = file_stem(id)
  (plan, sockets) = (puzzle.division.shop, puzzle.division.sockets())
  save(folder, "{name}-puzzle.svg", sheet.draw(plan, sockets, id))
  save(folder, "{name}-key.svg", key.draw(puzzle, id))
  crossed: Lamps? = if options.hint { hint.crossed_out(puzzle) } else { none }
  if crossed is some(set) {
    save(folder, "{name}-hint.svg", sheet.draw_with_hint(plan, sockets, set, id))
  }

  Console.print("{id.caption()}: the answer is {lamps.names(puzzle.answer)}.")
  if crossed is some(set) { Console.print(hint.report(set)) }
}

fn mark_class(file: Path, id: PuzzleId, out: cli.File?) {
  // Nothing is deleted, and the only file that's read is the class's.
  claim never uses files except [io.read_text, io.list_names, io.make_folders, io.save]
  claim before io.read_text(path, _) { path == file }

  // A file that's refused leaves nothing behind.
  claim before make_folder(_) { class_list.parse returned _ }
  claim before save(_, _, _) { class_list.parse returned _ }

  // The class is marked against the audited puzzle that this seed makes.
  claim before marking.report(marked, _, _) {
    audit.is_sound(marked)
      and last maker.make(id.seed, id.lamp_count) returned made
      and identical(marked, made)
  }

  // A pupil's page gets that puzzle's floor, and the spots that were missed with their own lamps.
  claim before retry.draw(floor, pupil, missed, _) {
    last maker.make(id.seed, id.lamp_count) returned made
      and identical(floor, made.division)
      and marking.are_misses(missed, made, pupil.chosen)
  }

  pupils = class_list.parse(io.read_text(file))
  folder = make_folder(out)
  puzzle = maker.make(id.seed, id.lamp_count)
  name = file_stem(id)
  miss_counts = marking.miss_counts(puzzle, pupils)
  save(folder, "{name}-spots.svg", spot_map.draw(puzzle, miss_counts, id))
  var saved = Set<Int>()
  for index, pupil in pupils {
    :misses(missed) = marking.mark(puzzle, pupil.chosen) else continue
    page = retry.draw(puzzle.division, pupil, missed, id)
    save(folder, pupil_file(name, index + 1), page)
    saved.add(index + 1)
  }

  for line in marking.report(puzzle, pupils, id) { Console.print(line) }
  report_out_of_date(folder, name, saved)
}

fn main() -> u8 {
  options = cli.read<Options>(program, reject_repeats: true) catch e { return cli.report(e) }
  {
    match (options.mark, options.seed, options.lamps) {
      (none, _, _) => run(options)
      _ if options.hint => return refuse("--hint can't be used with --mark")
      (some(file), some(seed), some(lamp_count)) =>
        mark_class(file.path(), PuzzleId { seed, lamp_count }, options.out)
      (_, none, none) => return refuse("--mark needs --seed and --lamps")
      (_, none, _) => return refuse("--mark needs --seed")
      (_, _, none) => return refuse("--mark needs --lamps")
    }
  } catch e {
    return match e {
      class_list.BadLine(line) =>
        give_up(2, "line {line.number}: expected a name, a colon and letters from A to L")
      io.Error(reason) => give_up(1, "{reason}")
    }
  }

  0
}
