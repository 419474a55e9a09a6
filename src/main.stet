// Makes one puzzle, and saves its pages.
import cli
import io
import markup
import ./audit
import ./drawing
import ./key
import ./lamps
import ./maker { LampCount }
import ./sheet

// Makes a sight-line puzzle: which few lamp sockets light the whole shop?
data Options {
  seed: Seed?,           // make this shop again (default: a new one)
  lamps: LampCount = 4,  // how many lamps the answer has: 3, 4 or 5
  out: cli.File?,        // the folder to save in (default: the current one)
}

type Seed = Int where it >= 0, "can't be negative"

Options is cli.Cli {
  seed as "-s --seed N", lamps as "-l --lamps N", out as "-o --out FOLDER"
}

const program = "light-the-shop"
const fresh_seeds = 1_000_000  // short enough to copy from a printed sheet

fn save(folder: Path, name: Str, page: Html) {
  io.save("{folder}/{name}", page.xml())
  Console.print("Saved {name}")
}

fn run(options: Options) {
  // Both pages are drawn from the one puzzle that was made. The sheet gets its shop and its
  // sockets, and otherwise only the two numbers that it was made from.
  claim maker.make.calls.size <= 1
  claim before key.draw(drawn, _) { audit.is_sound(drawn) }
  claim before key.draw(drawn, _) { last maker.make returned made and identical(drawn, made) }
  claim before sheet.draw(plan, sockets, lamp_count, seed) {
    last maker.make(seed, lamp_count) returned made
      and identical(plan, made.division.shop)
      and sockets == made.division.reaches.map(reach => reach.lamp)
  }

  folder: Path = options.out?.path() else "."
  if options.out is not none { io.make_folders(folder) }

  seed = options.seed else Random.below(fresh_seeds)
  puzzle = maker.make(seed, options.lamps)
  caption = drawing.caption(seed, options.lamps)
  name = "shop-{seed}-{options.lamps}-lamps"
  (plan, sockets) = (puzzle.division.shop, puzzle.division.sockets())
  save(folder, "{name}-puzzle.svg", sheet.draw(plan, sockets, options.lamps, seed))
  save(folder, "{name}-key.svg", key.draw(puzzle, caption))
  Console.print("{caption}: the answer is {lamps.names(puzzle.answer)}.")
}

fn main() -> u8 {
  options = cli.read<Options>(program) catch e { return cli.report(e) }
  run(options) catch e { return io.report(1, "light-the-shop: {e}") }
  0
}
