// These tests run the real main on a simulated machine.
import server/scenarios { CommandResult, read_file, run_command, write_file }

fn with_tool(scene: fn()) {
  scenarios.run(main, autostart: false, files: [("taken", "")], scene)
}

fn saved(path: Str) -> Text { read_file(path) else panic("{path} wasn't saved") }

test "saves a sheet and a key, and prints the answer" with scenarios {
  with_tool(() => {
    expect run_command("--seed 1 --out class/monday") == CommandResult {
      stdout: """
        Saved shop-1-4-lamps-puzzle.svg
        Saved shop-1-4-lamps-key.svg
        Shop 1, 4 lamps: the answer is A, D, H and I.

        """,
    }

    page = saved("class/monday/shop-1-4-lamps-puzzle.svg")
    expect page.count("class=\"socket\"") == 12
    expect page.contains("Which 4 sockets") and page.contains(">Shop 1, 4 lamps</text>")
    expect saved("class/monday/shop-1-4-lamps-key.svg").contains("The answer: A, D, H and I")
  })
}

test "with no seed, it picks one and says which, so that the shop can be made again"
    with scenarios {
  with_tool(() => {
    first = run_command("-l 3")
    seed = first.stdout.split('-').get(1) else panic("no file was named")
    expect seed.to_int() is some(number) and 0 <= number < 1_000_000
    expect run_command("-l 3 -s {seed} -o again") == first
    name = "shop-{seed}-3-lamps-puzzle.svg"
    expect saved("again/{name}") == saved(name)
  })
}

test "a wrong option is refused with 2, and says why" with scenarios {
  with_tool(() => {
    (arguments, reason) = each(
      ("--lamps 2", "has to be 3, 4 or 5"),
      ("--lamps 6", "has to be 3, 4 or 5"),
      ("--seed -1", "can't be negative"),
      ("--seed soon", "--seed"),
    )

    outcome = run_command(arguments)
    expect outcome.exit_code == 2 and outcome.stdout == "" and outcome.stderr.contains(reason)
  })
}

test "a folder that can't be made is reported with 1" with scenarios {
  with_tool(() => {
    outcome = run_command("-s 1 -l 3 -o taken")
    expect outcome.exit_code == 1 and outcome.stdout == "" and outcome.stderr.contains("taken")
  })
}

test "pages of the same name are replaced" with scenarios {
  with_tool(() => {
    names = ["shop-1-3-lamps-puzzle.svg", "shop-1-3-lamps-key.svg"]
    for name in names { write_file(name, "last week's") }
    expect run_command("-s 1 -l 3").exit_code == 0
    for name in names { expect saved(name).starts_with("<svg") }
  })
}

test "a page that can't be saved is reported with 1, and no answer is printed" with scenarios {
  with_tool(() => {
    name = each("shop-1-3-lamps-puzzle.svg", "shop-1-3-lamps-key.svg")
    write_file("{name}/in-the-way", "")
    outcome = run_command("-s 1 -l 3")
    expect outcome.exit_code == 1 and outcome.stderr.contains(name)
    expect not outcome.stdout.contains(name) and not outcome.stdout.contains("answer")
  })
}
