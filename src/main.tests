// These tests run the real main on a simulated machine.
import server/scenarios { CommandResult, read_file, run_command }

fn with_tool(scene: fn()) { scenarios.run(main, autostart: false, scene) }

test "trades lists what each business becomes" with scenarios {
  with_tool(() => {
    expect run_command("trades").stdout
      .contains("  barber       starch (1)     becomes pie shop: it's best not to ask\n")
  })
}

test "cast gives each person's name, kind, century, softness and first trade" with scenarios {
  with_tool(() => {
    lines = run_command("cast").stdout.lines()
    expect lines.size == 16
    expect lines[0] == "Name    Kind           Century  Softness  First trade"
    expect lines[1] == "Astrid  Viking         11th     4         music hall"
    expect lines[4] == "Quill   plague doctor  14th     2         dentist"
    expect lines[15] == "Bolt    robot          23rd     1         bathhouse"
  })
}

test "list has a line for each puzzle" with scenarios {
  with_tool(() => {
    listed = run_command("list").stdout
    expect listed.lines().size == 9
    expect listed.starts_with("1. There and Back             18th to 21st century, par 2\n")
  })
}

test "play shows the story so far, all of history, and the naps on offer" with scenarios {
  stdout = """
    2. The Family Shoulder (par 3)
    You have ruined one man's evening. His descendants are just as polite.

    Nap 1: Colin, too polite to move, is left in the 19th century and opens a commuter launderette.
    Nap 2: Mabel, too polite to move, is left in the 20th century and opens a governess tea room.

    Century   Shoulders on the tram (centuries of sleep), and the street
      19th      nobody
                [1 commuter launderette]
      20th YOU  Spike (1), Colin II (3)
                [1 commuter bathhouse] [2 governess tea room]
      21st      Colin III (2), Mabel II (3)
                [1 commuter tea room] [2 governess oracle]

    Wanted in the 21st century, with you back home:
      No. 1  commuter bathhouse         no, commuter tea room
      No. 2  governess oracle           yes

    You're in the 20th century.
    Spike, a punk in studs:
      in:spike     to the 19th, for a punk bathhouse today
      out:spike    to the 21st, for a punk ironmonger today
    Colin II, a commuter in towelling:
      in:colin2    to the 19th, for a commuter oracle today
      out:colin2   to the 21st, for a commuter bathhouse today

    """
  with_tool(() => {
    expect run_command("play 2 in:colin out:mabel")
      == CommandResult { stdout, stderr: "The picture is in street.svg\n" }
  })
}

test "play tells of a win, a paradox and a dead end" with scenarios {
  with_tool(() => {
    expect run_command("play 1 in:dot out:beau").stdout
      .ends_with("just right, in 2 naps. That's par.\n")
    expect run_command("play 6 in:priya out:pip3 in:priya4 out:beau in:colin").stdout
      .contains("in:priya3    forbidden: it would erase Priya IV, whom you've already moved\n")
    expect run_command("play 2 in:colin out:mabel in:spike").stdout.ends_with("Take back a nap.\n")
  })
}

fn expect_error(command: Str, exit_code: u8, message: Str) {
  expect run_command(command) == CommandResult { exit_code, stderr: "polite: {message}\n" }
}

test "a refused nap exits with 1, and a mistyped command with 2" with scenarios {
  with_tool(() => {
    expect_error(
      "play 1 in:beau",
      1,
      "nap 1, in:beau, from the 21st century: nobody of that name is on this tram",
    )
    expect_error(
      "play 1 out:dot",
      1,
      "nap 1, out:dot, from the 21st century: no tram: this is the end of the line",
    )
    expect_error(
      "play 6 in:priya out:pip3 in:priya4 out:beau in:colin in:priya3",
      1,
      "nap 6, in:priya3, from the 19th century: forbidden: it would erase Priya IV, whom you've already moved",
    )
    expect_error("play 1 in:dot zzz", 2, "nap 2, zzz: write a nap like in:dot or out:colin2")
    expect_error("play 0", 2, "there's no puzzle 0: choose from 1 to 9")
    expect_error("play 10", 2, "there's no puzzle 10: choose from 1 to 9")
  })
}

test "hint gives one nap, and solve gives them all" with scenarios {
  with_tool(() => {
    expect run_command("hint 2").stdout
      == "Try in:colin, to the 19th, for a commuter tea room today. You can finish in 3 naps, counting that one.\n"
    expect run_command("solve 2").stdout == "Fewest naps: 3\nin:colin out:mabel out:colin2\n"
    expect run_command("solve 2 in:colin").stdout == "Fewest naps: 2\nout:mabel out:colin2\n"
    expect run_command("{each("hint", "solve")} 1 in:dot out:beau").stdout
      == "You're home, and the street is just right.\n"
    expect_error("solve 2 --within 2", 1, "there's no way to finish with --within 2")
  })
}

test "from a lost position, the solver says what to take back" with scenarios {
  with_tool(() => {
    expect run_command("solve 2 in:colin out:mabel in:spike").stdout
      == "There's no way to finish from here within 12 naps. Take back in:spike.\nFewest naps: 1\nout:colin2\n"
    expect run_command("hint 1 in:colin out:mabel").stdout
      .contains("Take back in:colin out:mabel.\nTry in:dot,")
  })
}

test "a limit too low for the whole puzzle still finds a finish from part way" with scenarios {
  with_tool(() => {
    expect_error("hint 4 --within 3", 1, "there's no way to finish with --within 3")
    expect run_command("hint 4 in:dot in:beau --within 3").stdout
      == "There's no way to finish from here within 3 naps. Take back in:beau.\n"
        + run_command("hint 4 in:dot --within 3").stdout
    expect_error("hint 4 in:dot in:beau --within 2", 1, "there's no way to finish with --within 2")
  })
}

test "play saves its picture, unless a nap is refused" with scenarios {
  with_tool(() => {
    expect run_command("play 1 in:beau").exit_code == 1 and read_file("street.svg") is none

    expect run_command("play 1 in:dot").exit_code == 0
    expect read_file("street.svg") == picture.draw(Session(1, ["in:dot"]))

    expect run_command("play 2 -o other.svg").exit_code == 0
    expect read_file("other.svg") == picture.draw(Session(2, []))
    expect run_command("play 2 -o missing/other.svg").exit_code == 3
  })
}

test "rules explains the game" with scenarios {
  with_tool(() => {
    expect run_command("rules").stdout.contains("A nap is forbidden if")
  })
}
