// Reads the options, runs the job that they ask for, and chooses the exit code.
import cli
import io
import ./class_list
import ./mark_class
import ./messages { give_up, program, refuse }
import ./puzzle_id { LampCount, PuzzleId, Seed }
import ./set_puzzle

// Makes a sight-line puzzle: which few lamp sockets light the whole shop?
data Options {
  seed: Seed?,  // make this shop again (default: a new one)
  lamps: LampCount?,  // how many lamps the answer has: 3, 4 or 5 (default: 4)
  out: cli.File?,  // the folder to save in (default: the current one)
  hint: Bool,  // also save an easier sheet, with the hopeless sockets crossed out
  mark: cli.File?,  // mark the answers in this file, such as "Ana: ADHI" (needs --seed and --lamps)
}

Options is cli.Cli {
  seed as "-s --seed N",
  lamps as "-l --lamps N",
  out as "-o --out FOLDER",
  hint as "--hint",
  mark as "--mark FILE"
}

const usual_lamp_count = 4
const fresh_seeds = 1_000_000  // short enough to copy from a printed sheet

fn puzzle_to_set(options: Options) -> PuzzleId {
  PuzzleId {
    seed: options.seed else Random.below(fresh_seeds),
    lamp_count: options.lamps else usual_lamp_count,
  }
}

fn main() -> u8 {
  options = cli.read<Options>(program, reject_repeats: true) catch e { return cli.report(e) }
  out = options.out?.path()
  {
    match (options.mark, options.seed, options.lamps) {
      (none, _, _) => set_puzzle.run(puzzle_to_set(options), out, with_hint: options.hint)
      _ if options.hint => return refuse("--hint can't be used with --mark")
      (some(file), some(seed), some(lamp_count)) =>
        mark_class.run(PuzzleId { seed, lamp_count }, out, file.path())
      (_, none, none) => return refuse("--mark needs --seed and --lamps")
      (_, none, _) => return refuse("--mark needs --seed")
      (_, _, none) => return refuse("--mark needs --lamps")
    }
  } catch e {
    return match e {
      class_list.BadLine(line) =>
        give_up(2, "line {line.number}: expected a name, a colon and letters from A to L")
      io.Error(reason) => give_up(1, "{reason}")
    }
  }

  0
}
