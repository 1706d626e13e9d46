// The commands that only explain: `rules`, `list`, `trades`, `cast` and `--help`.
import server/scenarios { CommandResult, run_command }
import /src/main { with_tool }

test "rules explains the game" with scenarios {
  with_tool(() => {
    expect run_command("rules").stdout.contains("A nap is forbidden if")
  })
}

test "list has a line for each puzzle" with scenarios {
  stdout = """
    1. There and Back             18th to 21st century, par 2
    2. The Family Shoulder        19th to 21st century, par 3
    3. Tomorrow's Problem         18th to 23rd century, par 4
    4. A Second Branch            17th to 22nd century, par 4
    5. Mind the Gap               14th to 23rd century, par 6
    6. Mind Your Grandmother      15th to 21st century, par 6
    7. By Royal Appointment       16th to 23rd century, par 7
    8. Wool and Armour            12th to 22nd century, par 8
    9. The Last Tram to Valhalla  11th to 22nd century, par 10

    """
  with_tool(() => { expect run_command("list") == CommandResult { stdout } })
}

test "trades lists what each business becomes" with scenarios {
  with_tool(() => {
    expect run_command("trades").stdout
      .contains("  barber       starch (1)     becomes pie shop: it's best not to ask\n")
  })
}

test "cast gives each person's name, kind, century, softness and first trade" with scenarios {
  with_tool(() => {
    lines = run_command("cast").stdout.lines()
    expect lines.size == 16
    expect lines[0] == "Name    Kind           Century  Softness  First trade"
    expect lines[1] == "Astrid  Viking         11th     4         music hall"
    expect lines[4] == "Quill   plague doctor  14th     2         dentist"
    expect lines[15] == "Bolt    robot          23rd     1         bathhouse"
  })
}

test "the help shows dare" with scenarios {
  with_tool(() => { expect run_command("--help").stdout.contains("\n  dare ") })
}

test "the help says how far the solver looks" with scenarios {
  with_tool(() => {
    expect run_command("{each("hint", "solve")} --help").stdout.contains("ahead (12 by default)\n")
  })
}
