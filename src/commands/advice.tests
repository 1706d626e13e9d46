// `hint` and `solve`: their advice, and the warning before a long search.
import server/scenarios { CommandResult, run_command, write_file }
import /src/main { crowns, expect_error, with_tool }

const again = """
  title: There and Back Again
  line: 18 to 21
  passengers: beau mabel colin dot
  wanted: tourist music hall, dandy barber

  """

const slow_warning =
  "Looking more than 12 naps ahead can take minutes or longer. Ctrl-C stops it.\n"

test "hint gives one nap, and solve gives them all" with scenarios {
  with_tool(() => {
    expect run_command("hint 2").stdout
      == "Try in:colin, to the 19th, for a commuter tea room today. You can finish in 3 naps, counting that one.\n"
    expect run_command("solve 2").stdout == "Fewest naps: 3\nin:colin out:mabel out:colin2\n"
    expect run_command("solve 2 in:colin").stdout == "Fewest naps: 2\nout:mabel out:colin2\n"
    expect run_command("{each("hint", "solve")} 1 in:dot out:beau").stdout
      == "You're home, and the street is just right.\n"
    expect_error("solve 2 --within 2", 1, "there's no way to finish with --within 2")
  })
}

test "from a lost position, the solver says what to take back" with scenarios {
  with_tool(() => {
    expect run_command("solve 2 in:colin out:mabel in:spike").stdout
      == "There's no way to finish from here within 12 naps. Take back in:spike.\nFewest naps: 1\nout:colin2\n"
    expect run_command("hint 1 in:colin out:mabel").stdout
      .contains("Take back in:colin out:mabel.\nTry in:dot,")
  })
}

test "a limit too low for the whole puzzle still finds a finish from part way" with scenarios {
  with_tool(() => {
    expect_error("hint 4 --within 3", 1, "there's no way to finish with --within 3")
    expect run_command("hint 4 in:dot in:beau --within 3").stdout
      == "There's no way to finish from here within 3 naps. Take back in:beau.\n"
        + run_command("hint 4 in:dot --within 3").stdout
    expect run_command("hint 4 in:dot --within 3").stdout
      == "Try out:grace2, to the 20th, for a pirate music hall today. You can finish in 3 naps, counting that one.\n"
    expect_error("hint 4 in:dot in:beau --within 2", 1, "there's no way to finish with --within 2")
  })
}

test "hint and solve take a file" with scenarios {
  distance = """
    # Two doors down from herself

    WANTED:  Queen Dentist,empty,  empty , queen smithy
    shopkeepers: Bess MABEL
    line: 16 to 22

    passengers:   dot spike grace vega priya  
    title: Keeping Her Distance

    """
  with_tool(() => {
    write_file("crowns.txt", crowns)
    expect run_command("hint crowns.txt out:mabel3 in:vega out:spike").stdout
      == "There's no way to finish from here within 12 naps. Take back out:spike.\nTry out:bess5, to the 21st, for a queen dentist today. You can finish in 1 nap, counting that one.\n"
    expect_error("solve crowns.txt --within 2", 1, "there's no way to finish with --within 2")

    write_file("mine/distance", distance)
    expect run_command("solve mine/distance") == CommandResult {
      stdout: "Fewest naps: 5\nout:mabel3 in:vega out:bess5 out:vega2 in:bess6\n",
    }
  })
}

test "a long search in a file comes with a warning, and the same advice" with scenarios {
  with_tool(() => {
    write_file("again.txt", again)
    expect run_command("hint again.txt in:colin --within 13") == CommandResult {
      stdout: "There's no way to finish from here within 13 naps. Take back in:colin.\nTry in:dot, to the 18th, for a tourist music hall today. You can finish in 2 naps, counting that one.\n",
      stderr: slow_warning,
    }

    expect run_command("solve again.txt --within 255")
      == CommandResult { stdout: "Fewest naps: 2\nin:dot out:beau\n", stderr: slow_warning }
  })
}

test "only a search of a file, more than 12 naps ahead, is warned of" with scenarios {
  (command, within) = (each("hint", "solve"), each(0, 12, 13, 255))
  with_tool(() => {
    write_file("again.txt", again)
    write_file("draft.txt", again.cut_text("wanted").0)
    write_file("hopeless.txt", again.replace("dandy barber", "robot barber"))
    write_file("faulty.txt", again.replace("barber", "bakery"))

    // The file has the book's first puzzle. These naps are none, a win, and two to take back.
    for naps in ["", "in:dot out:beau", "in:colin out:mabel"] {
      in_book = run_command("{command} 1 {naps} --within {within}")
      expect not in_book.stderr.contains("minutes")

      stderr = if within > 12 { slow_warning + in_book.stderr } else { in_book.stderr }
      expect run_command("{command} again.txt {naps} --within {within}")
        == CommandResult { ..in_book, stderr }
    }

    for refused in [
      "again.txt in:beau", "again.txt zzz", "draft.txt", "hopeless.txt", "faulty.txt", "absent.txt",
    ] {
      told = run_command("{command} {refused} --within {within}")
      expect told.exit_code != 0 and told.stderr.lines().size == 1
      expect told == run_command("{command} {refused}")
    }
  })
}
