// These tests run the real main on a simulated machine.
import file_details
import server/scenarios { CommandResult, main_host, read_file, run_command, write_file }

fn with_tool(scene: fn()) {
  scenarios.run(main, autostart: false, files: [("taken", "")], scene)
}

fn saved(path: Str) -> Text { read_file(path) else panic("{path} wasn't saved") }

// ---- Setting a puzzle ----

test "saves a sheet and a key, and prints the answer" with scenarios {
  with_tool(() => {
    expect run_command("--seed 1 --out class/monday") == CommandResult {
      stdout: """
        Saved shop-1-4-lamps-puzzle.svg
        Saved shop-1-4-lamps-key.svg
        Shop 1, 4 lamps: the answer is A, D, H and I.

        """,
    }

    page = saved("class/monday/shop-1-4-lamps-puzzle.svg")
    expect page.count("class=\"socket\"") == 12
    expect page.contains("Which 4 sockets") and page.contains(">Shop 1, 4 lamps</text>")
    expect saved("class/monday/shop-1-4-lamps-key.svg").contains("The answer: A, D, H and I")
  })
}

test "with no number of lamps, the answer has 4" with scenarios {
  with_tool(() => {
    expect run_command("--seed 7") == CommandResult {
      stdout: """
        Saved shop-7-4-lamps-puzzle.svg
        Saved shop-7-4-lamps-key.svg
        Shop 7, 4 lamps: the answer is B, F, G and L.

        """,
    }
  })
}

test "with no seed, it picks one and says which, so that the shop can be made again"
    with scenarios {
  with_tool(() => {
    first = run_command("-l 3")
    seed = first.stdout.split('-').get(1) else panic("no file was named")
    expect seed.to_int() is some(number) and 0 <= number < 1_000_000
    expect run_command("-l 3 -s {seed} -o again") == first
    name = "shop-{seed}-3-lamps-puzzle.svg"
    expect saved("again/{name}") == saved(name)
  })
}

test "pages of the same name are replaced" with scenarios {
  with_tool(() => {
    names = ["shop-1-3-lamps-puzzle.svg", "shop-1-3-lamps-key.svg"]
    for name in names { write_file(name, "last week's") }
    expect run_command("-s 1 -l 3").exit_code == 0
    for name in names { expect saved(name).starts_with("<svg") }
  })
}

// ---- The hint ----

test "--hint also saves an easier sheet, and says what it crosses out" with scenarios {
  with_tool(() => {
    (arguments, folder, seed, count, answer, crossed) = each(
      ("--seed 1 --lamps 4 --hint", "", 1, 4, "A, D, H and I", "B, C, E, G, J and L"),
      ("--hint --seed 7", "", 7, 4, "B, F, G and L", "D, E, H, I, J and K"),
      (
        "--seed 7 --lamps 5 --hint --out monday",
        "monday/",
        7,
        5,
        "A, B, F, G and J",
        "C, D, E, H and I",
      ),
      ("--seed 2 --lamps 3 --hint", "", 2, 3, "A, H and L", "B, C, D, I, J and K"),
      ("--seed 37 --lamps 3 --hint", "", 37, 3, "B, D and J", "E"),
      ("-s 1 -l 3 --hint", "", 1, 3, "A, H and K", "C, D, E, F, G, I, J and L"),
      ("--seed=294 --lamps=5 --hint --hint", "", 294, 5, "C, E, H, I and K", "nothing"),
    )

    name = "shop-{seed}-{count}-lamps"
    expect run_command(arguments) == CommandResult {
      stdout: """
        Saved {name}-puzzle.svg
        Saved {name}-key.svg
        Saved {name}-hint.svg
        Shop {seed}, {count} lamps: the answer is {answer}.
        The hint crosses out {crossed}.

        """,
    }

    page = saved("{folder}{name}-hint.svg")
    expect page.contains("You won't need the crossed-out sockets.") == (crossed != "nothing")
  })
}

test "the sheet and the key are the same without --hint, and no hint is saved" with scenarios {
  with_tool(() => {
    expect run_command("-s 1 -l 3 -o plain").exit_code == 0
    expect run_command("-s 1 -l 3 -o easy --hint").exit_code == 0
    for page in ["puzzle", "key"] {
      expect saved("easy/shop-1-3-lamps-{page}.svg") == saved("plain/shop-1-3-lamps-{page}.svg")
    }

    expect read_file("plain/shop-1-3-lamps-hint.svg") is none
  })
}

test "--hint takes no value, so it may be given twice" with scenarios {
  with_tool(() => {
    twice = run_command("-s 1 -l 3 --hint --hint")
    expect twice.exit_code == 0 and twice == run_command("-s 1 -l 3 --hint")
  })
}

// ---- Marking a class ----

test "marks a class, in the file's order" with scenarios {
  with_tool(() => {
    write_file(
      "class.txt",
      """
        Ana: ADHI
        Ben: ADIJ
        Cy: ADHIK
        Dee:
        Eli: BDHI
        Fay: AGIJ
        Gus: BDHI
        Hal: DEHI
        Ida: ADHI

        """,
    )
    expect run_command("--seed 1 --lamps 4 --mark class.txt") == CommandResult {
      stdout: """
        Saved shop-1-4-lamps-spots.svg
        Saved shop-1-4-lamps-pupil-2.svg
        Saved shop-1-4-lamps-pupil-5.svg
        Saved shop-1-4-lamps-pupil-6.svg
        Saved shop-1-4-lamps-pupil-7.svg
        Saved shop-1-4-lamps-pupil-8.svg
        Ana: ADHI is right
        Ben: ADIJ lights 99.13%, misses 3 and 5
        Cy: ADHIK lights it all, but with 5 lamps
        Dee: no answer
        Eli: BDHI lights 99.72%, misses 8
        Fay: AGIJ lights 98.40%, misses 1, 3 and 5
        Gus: BDHI lights 99.72%, misses 8
        Hal: DEHI lights 99.19%, misses 2
        Ida: ADHI is right
        Shop 1, 4 lamps: 2 of 9 right.
        Spot 3, lit by CH: missed by 2
        Spot 5, lit by EFH: missed by 2
        Spot 8, lit by AEFJKL: missed by 2
        Spot 1, lit by D: missed by 1
        Spot 2, lit by AB: missed by 1

        """,
    }
  })
}

test "marks answers with too few lamps and too many" with scenarios {
  with_tool(() => {
    write_file(
      "class.txt",
      """
        One: J
        Short: ABFG
        All: ABCDEFGHIJKL
        Many: ACDEFGHIJKL
        Six: ABFGKL
        Tie: ABFKL
        Top: JGFBA

        """,
    )
    expect run_command("--seed 7 --lamps 5 --mark class.txt") == CommandResult {
      stdout: """
        Saved shop-7-5-lamps-spots.svg
        Saved shop-7-5-lamps-pupil-1.svg
        Saved shop-7-5-lamps-pupil-2.svg
        Saved shop-7-5-lamps-pupil-4.svg
        Saved shop-7-5-lamps-pupil-6.svg
        One: J lights 54.44%, misses 1, 2, 3, 6 and 7
        Short: ABFG lights 96.43%, misses 4 and 5
        All: ABCDEFGHIJKL lights it all, but with 12 lamps
        Many: ACDEFGHIJKL lights 99.83%, misses 2
        Six: ABFGKL lights it all, but with 6 lamps
        Tie: ABFKL lights 99.66%, misses 6
        Top: ABFGJ is right
        Shop 7, 5 lamps: 1 of 7 right.
        Spot 2, lit by B: missed by 2
        Spot 6, lit by EGI: missed by 2
        Spot 1, lit by A: missed by 1
        Spot 3, lit by F: missed by 1
        Spot 4, lit by JK: missed by 1
        Spot 5, lit by JL: missed by 1
        Spot 7, lit by GKL: missed by 1

        """,
    }
  })
}

test "reads a class file as a teacher might type it" with scenarios {
  with_tool(() => {
    write_file(
      "7b/answers.txt",
      "\r\n  Zoë O'Neil :  l, h and b \r\n\r\nJo & <Al>:e f l L\r\nSam: B,E,L\r\n   \r\nSam: ahl\r\nKit: , \r\nLee: DIL",
    )
    expect run_command("--seed 7 --lamps 3 --mark 7b/answers.txt --out monday") == CommandResult {
      stdout: """
        Saved shop-7-3-lamps-spots.svg
        Saved shop-7-3-lamps-pupil-2.svg
        Saved shop-7-3-lamps-pupil-3.svg
        Saved shop-7-3-lamps-pupil-4.svg
        Saved shop-7-3-lamps-pupil-6.svg
        Zoë O'Neil: BHL is right
        Jo & <Al>: EFL lights 99.46%, misses 3
        Sam: BEL lights 99.36%, misses 3
        Sam: AHL lights 99.18%, misses 2 and 8
        Kit: no answer
        Lee: DIL lights 99.01%, misses 7 and 9
        Shop 7, 3 lamps: 1 of 6 right.
        Spot 3, lit by HIJ: missed by 2
        Spot 2, lit by BFI: missed by 1
        Spot 7, lit by ABCFJ: missed by 1
        Spot 8, lit by BCDEF: missed by 1
        Spot 9, lit by BEFGHJ: missed by 1

        """,
    }
  })
}

test "a control character in a name is replaced, but a tab isn't" with scenarios {
  with_tool(() => {
    write_file("class.txt", "\u{1b}[1AAna: ADHI\nBen\tO'Neil: B AND H\n")
    expect run_command("--seed 1 --lamps 4 --mark class.txt") == CommandResult {
      stdout: """
        Saved shop-1-4-lamps-spots.svg
        Saved shop-1-4-lamps-pupil-2.svg
        �[1AAna: ADHI is right
        Ben\tO'Neil: BH lights 90.47%, misses 1, 4, 6 and 8
        Shop 1, 4 lamps: 1 of 2 right.
        Spot 1, lit by D: missed by 1
        Spot 4, lit by GI: missed by 1
        Spot 6, lit by IKL: missed by 1
        Spot 8, lit by AEFJKL: missed by 1

        """,
    }
  })
}

test "an empty file is a class of none" with scenarios {
  with_tool(() => {
    write_file("class.txt", "")
    expect run_command("--seed 7 --lamps 3 --mark class.txt") == CommandResult {
      stdout: """
        Saved shop-7-3-lamps-spots.svg
        Shop 7, 3 lamps: 0 of 0 right.

        """,
    }
  })
}

test "a note isn't marked or counted, but a name may begin with #" with scenarios {
  with_tool(() => {
    write_file(
      "class.txt",
      "# Teacher: Ida\n#\nAna: ADHI\n  # Dee: ill\n#\tFay: absent\n#3: ADIJ\nEd: ill\n",
    )
    expect run_command("--seed 1 --lamps 4 --mark class.txt") == CommandResult {
      stdout: """
        Saved shop-1-4-lamps-spots.svg
        Saved shop-1-4-lamps-pupil-2.svg
        Saved shop-1-4-lamps-pupil-3.svg
        Ana: ADHI is right
        #3: ADIJ lights 99.13%, misses 3 and 5
        Ed: IL lights 80.76%, misses 1, 2, 3, 5 and 7
        Shop 1, 4 lamps: 1 of 3 right.
        Spot 3, lit by CH: missed by 2
        Spot 5, lit by EFH: missed by 2
        Spot 1, lit by D: missed by 1
        Spot 2, lit by AB: missed by 1
        Spot 7, lit by FHJK: missed by 1

        """,
    }
  })
}

test "a note runs to the next line feed, even over a pupil who was joined to it" with scenarios {
  with_tool(() => {
    write_file("class.txt", "Ana: ADHI\n# Dee: ill{each("", "\r")}Ben: ADIJ\nCy: BDHI\n")
    expect run_command("--seed 1 --lamps 4 --mark class.txt") == CommandResult {
      stdout: """
        Saved shop-1-4-lamps-spots.svg
        Saved shop-1-4-lamps-pupil-2.svg
        Ana: ADHI is right
        Cy: BDHI lights 99.72%, misses 8
        Shop 1, 4 lamps: 1 of 2 right.
        Spot 8, lit by AEFJKL: missed by 1

        """,
    }
  })
}

test "class files that each begin with a byte-order mark may be joined" with scenarios {
  with_tool(() => {
    write_file(
      "class.txt",
      "\u{feff}Ana: ADHI\r\n\u{feff}\r\nBen: ADIJ\r\n\u{feff}Cy: BDHI\r\n\u{feff}# Class 7c\r\n",
    )
    expect run_command("--seed 1 --lamps 4 --mark class.txt") == CommandResult {
      stdout: """
        Saved shop-1-4-lamps-spots.svg
        Saved shop-1-4-lamps-pupil-2.svg
        Saved shop-1-4-lamps-pupil-3.svg
        Ana: ADHI is right
        Ben: ADIJ lights 99.13%, misses 3 and 5
        Cy: BDHI lights 99.72%, misses 8
        Shop 1, 4 lamps: 1 of 3 right.
        Spot 3, lit by CH: missed by 1
        Spot 5, lit by EFH: missed by 1
        Spot 8, lit by AEFJKL: missed by 1

        """,
    }

    expect saved("shop-1-4-lamps-pupil-3.svg").contains(">Cy</text>")
  })
}

// ---- Marking again in the same folder ----

test "marking saves no sheet or key, and leaves an earlier marking's other pages" with scenarios {
  with_tool(() => {
    write_file("class.txt", "Ana: ADHI\nBen: ADIJ")
    for pupil in [1, 2] {
      write_file("shop-1-4-lamps-pupil-{pupil}.svg", "last week's")
    }

    expect run_command("-s 1 -l 4 --mark class.txt").exit_code == 0
    expect saved("shop-1-4-lamps-pupil-1.svg") == "last week's"
    expect saved("shop-1-4-lamps-pupil-2.svg").contains(">Ben</text>")
    for page in ["puzzle", "key"] { expect read_file("shop-1-4-lamps-{page}.svg") is none }
  })
}

test "marking a corrected file names the pages that are now out of date" with scenarios {
  with_tool(() => {
    write_file("class.txt", "Ana: ADHI\nBen: ADIJ\nCy: BDHI\n")
    write_file("corrected.txt", "Ben: ADIJ\nAna: ADHI\nCy: ADHI\n")
    expect run_command("--seed 1 --lamps 4 --mark class.txt") == CommandResult {
      stdout: """
        Saved shop-1-4-lamps-spots.svg
        Saved shop-1-4-lamps-pupil-2.svg
        Saved shop-1-4-lamps-pupil-3.svg
        Ana: ADHI is right
        Ben: ADIJ lights 99.13%, misses 3 and 5
        Cy: BDHI lights 99.72%, misses 8
        Shop 1, 4 lamps: 1 of 3 right.
        Spot 3, lit by CH: missed by 1
        Spot 5, lit by EFH: missed by 1
        Spot 8, lit by AEFJKL: missed by 1

        """,
    }

    expect run_command("--seed 1 --lamps 4 --mark corrected.txt") == CommandResult {
      stdout: """
        Saved shop-1-4-lamps-spots.svg
        Saved shop-1-4-lamps-pupil-1.svg
        Ben: ADIJ lights 99.13%, misses 3 and 5
        Ana: ADHI is right
        Cy: ADHI is right
        Shop 1, 4 lamps: 2 of 3 right.
        Spot 3, lit by CH: missed by 1
        Spot 5, lit by EFH: missed by 1
        Out of date: shop-1-4-lamps-pupil-2.svg
        Out of date: shop-1-4-lamps-pupil-3.svg

        """,
    }

    expect saved("shop-1-4-lamps-pupil-3.svg").contains(">Cy</text>")
  })
}

test "only this puzzle's pupils' pages in the --out folder are out of date, in order of number"
    with scenarios {
  with_tool(() => {
    write_file("class.txt", "Ana: ADHI\nBen: ADIJ\n")
    write_file("shop-1-4-lamps-pupil-4.svg", "old\n")
    for page in ["pupil-10", "pupil-9", "pupil-2", "pupil-03", "pupil-0", "pupil-3 copy", "key"] {
      write_file("monday/shop-1-4-lamps-{page}.svg", "old\n")
    }

    for other in ["11-4", "1-3"] { write_file("monday/shop-{other}-lamps-pupil-3.svg", "old\n") }
    expect run_command("--seed 1 --lamps 4 --mark class.txt --out monday") == CommandResult {
      stdout: """
        Saved shop-1-4-lamps-spots.svg
        Saved shop-1-4-lamps-pupil-2.svg
        Ana: ADHI is right
        Ben: ADIJ lights 99.13%, misses 3 and 5
        Shop 1, 4 lamps: 1 of 2 right.
        Spot 3, lit by CH: missed by 1
        Spot 5, lit by EFH: missed by 1
        Out of date: shop-1-4-lamps-pupil-9.svg
        Out of date: shop-1-4-lamps-pupil-10.svg

        """,
    }
  })
}

test "after a class of none, every pupil's page is out of date, even a folder" with scenarios {
  with_tool(() => {
    write_file("class.txt", "# Class 7b\n")
    write_file("monday/shop-1-4-lamps-pupil-1.svg", "old\n")
    write_file("monday/shop-1-4-lamps-pupil-2.svg/note.txt", "a folder\n")
    expect run_command("--seed 1 --lamps 4 --mark class.txt -o monday") == CommandResult {
      stdout: """
        Saved shop-1-4-lamps-spots.svg
        Shop 1, 4 lamps: 0 of 0 right.
        Out of date: shop-1-4-lamps-pupil-1.svg
        Out of date: shop-1-4-lamps-pupil-2.svg

        """,
    }
  })
}

test "if the folder can't be listed, the marks are printed with a warning" with scenarios {
  with_tool(() => {
    write_file("class.txt", "Ana: ADHI\n")
    write_file("drop-box/shop-1-4-lamps-pupil-1.svg", "old\n")
    main_host().run_function(() => {
      file_details.chmod("drop-box", 0o300) catch e { panic("{e}") }
    })

    outcome = run_command("-s 1 -l 4 --mark class.txt -o drop-box")
    expect outcome.exit_code == 0
    expect outcome.stderr.starts_with("light-the-shop: warning: couldn't look for pages")
    expect outcome.stderr.contains("drop-box")
    expect outcome.stdout
      == "Saved shop-1-4-lamps-spots.svg\nAna: ADHI is right\nShop 1, 4 lamps: 1 of 1 right.\n"
  })
}

// ---- Refusals, before anything is saved ----

test "a wrong option is refused with 2, and says why" with scenarios {
  with_tool(() => {
    (arguments, reason) = each(
      ("--lamps 2", "has to be 3, 4 or 5"),
      ("--lamps 6", "has to be 3, 4 or 5"),
      ("--seed 1 --lamps 6", "--lamps"),
      ("--seed -1", "can't be negative"),
      ("--seed soon", "--seed"),
    )

    outcome = run_command(arguments)
    expect outcome.exit_code == 2 and outcome.stdout == "" and outcome.stderr.contains(reason)
  })
}

test "an option that takes a value is refused with 2 if it's given twice, and saves nothing"
    with scenarios {
  with_tool(() => {
    (arguments, option) = each(
      ("--seed 1 --lamps 4 --mark 7a.txt --mark 7b.txt", "--mark"),
      ("--seed 1 --lamps 4 --mark missing.txt --mark=7b.txt", "--mark"),
      ("--seed 1 --lamps 4 -s 1", "--seed"),
      ("--seed 2 --seed 1", "--seed"),
      ("-s1 -s1", "--seed"),
      ("-s 1 -l 3 --lamps=4", "--lamps"),
      ("-s 1 -l 4 -l 4", "--lamps"),
      ("-s 1 --out monday -o .", "--out"),
      ("-s 1 -o monday -o monday", "--out"),
    )

    write_file("7a.txt", "Ana: ADHI\n")
    write_file("7b.txt", "Ben: ADIJ\n")
    outcome = run_command(arguments)
    expect outcome.exit_code == 2 and outcome.stdout == "" and outcome.stderr.contains(option)
    expect main_host().edit_disk(disk => {
      not disk.is_folder("monday") and disk.files.all((path, _) => not path.ends_with(".svg"))
    })
  })
}

test "--hint with --mark is refused with 2, whatever else is wrong, and saves nothing"
    with scenarios {
  with_tool(() => {
    write_file("class.txt", "Ana: ADHI\n")
    outcome = run_command(
      each(
        "--seed 1 --lamps 4 --hint --mark class.txt",
        "--seed 1 --lamps 4 --mark missing.txt --hint",
        "--hint --mark class.txt",
        "--hint --mark missing.txt",
      )
    )

    expect outcome.exit_code == 2 and outcome.stdout == "" and outcome.stderr.contains("--hint")
    for page in ["puzzle", "key", "hint", "spots"] {
      expect read_file("shop-1-4-lamps-{page}.svg") is none
    }
  })
}

test "marking is refused before anything is printed or saved, and says what's wrong"
    with scenarios {
  with_tool(() => {
    (arguments, exit_code, reason) = each(
      ("--seed 1 --lamps 4 --mark bad.txt", 2, "line 3:"),
      ("--seed 1 --mark class.txt", 2, "needs --lamps"),
      ("--lamps 4 --mark class.txt", 2, "needs --seed"),
      ("--mark class.txt", 2, "needs --seed and --lamps"),
      ("--seed 1 --lamps 4 --mark missing.txt", 1, "missing.txt"),
      ("--seed 1 --lamps 4 --mark latin-1.txt", 1, "latin-1.txt"),
      ("--seed 1 --lamps 4 --mark folder", 1, "folder"),
    )

    write_file("class.txt", "Ana: ADHI\n")
    write_file("bad.txt", "Ana: ADHI\n\nBen: ADHM\nCy ADHI\n")
    write_file("latin-1.txt", concat(["Zo", [u8(0xeb)], ": ADHI"]))
    write_file("folder/class.txt", "")
    outcome = run_command(arguments)
    expect outcome.exit_code == exit_code and outcome.stdout == ""
    expect outcome.stderr.contains(reason) and read_file("shop-1-4-lamps-spots.svg") is none
  })
}

test "notes count in a line's number, and # without a space doesn't begin one" with scenarios {
  with_tool(() => {
    write_file("class.txt", "# Class 7b\nAna: ADHI\n# Dee: absent\n#Ben was absent\n")
    outcome = run_command("--seed 1 --lamps 4 --mark class.txt")
    expect outcome.exit_code == 2 and outcome.stdout == ""
    expect outcome.stderr
      == "light-the-shop: line 4: expected a name, a colon and letters from A to L\n"
  })
}

// ---- Folders and pages that can't be saved ----

test "a folder that can't be made is reported with 1" with scenarios {
  with_tool(() => {
    outcome = run_command("-s 1 -l 3 -o taken")
    expect outcome.exit_code == 1 and outcome.stdout == "" and outcome.stderr.contains("taken")
  })
}

test "a page that can't be saved is reported with 1, and no answer is printed" with scenarios {
  with_tool(() => {
    name = each("shop-1-3-lamps-puzzle.svg", "shop-1-3-lamps-key.svg")
    write_file("{name}/in-the-way", "")
    outcome = run_command("-s 1 -l 3")
    expect outcome.exit_code == 1 and outcome.stderr.contains(name)
    expect not outcome.stdout.contains(name) and not outcome.stdout.contains("answer")
  })
}

test "a hint that can't be saved is reported with 1, and no answer is printed" with scenarios {
  with_tool(() => {
    write_file("shop-1-4-lamps-hint.svg/note.txt", "in the way\n")
    outcome = run_command("--seed 1 --lamps 4 --hint")
    expect outcome.exit_code == 1 and outcome.stderr.contains("shop-1-4-lamps-hint.svg")
    expect outcome.stdout == "Saved shop-1-4-lamps-puzzle.svg\nSaved shop-1-4-lamps-key.svg\n"
  })
}

test "a pupil's page that can't be saved is reported with 1, and no marks are printed"
    with scenarios {
  with_tool(() => {
    (class, name) = each(
      ("Ben: ADIJ", "shop-1-4-lamps-pupil-1.svg"),
      ("Ana: ADHI\nBen: ADIJ\n", "shop-1-4-lamps-pupil-2.svg"),
    )

    write_file("class.txt", class)
    write_file("{name}/in-the-way", "")
    outcome = run_command("-s 1 -l 4 --mark class.txt")
    expect outcome.exit_code == 1 and outcome.stderr.contains(name)
    expect outcome.stdout == "Saved shop-1-4-lamps-spots.svg\n"
  })
}
