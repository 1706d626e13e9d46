// The commands that only explain: `rules`, `list`, `trades`, `cast` and `--help`.
import server/scenarios { run_command }
import /src/main { with_tool }

test "rules explains the game" with scenarios {
  with_tool(() => {
    expect run_command("rules").stdout.contains("A nap is forbidden if")
  })
}

test "list has a line for each puzzle" with scenarios {
  with_tool(() => {
    listed = run_command("list").stdout
    expect listed.lines().size == 9
    expect listed.starts_with("1. There and Back             18th to 21st century, par 2\n")
  })
}

test "trades lists what each business becomes" with scenarios {
  with_tool(() => {
    expect run_command("trades").stdout
      .contains("  barber       starch (1)     becomes pie shop: it's best not to ask\n")
  })
}

test "cast gives each person's name, kind, century, softness and first trade" with scenarios {
  with_tool(() => {
    lines = run_command("cast").stdout.lines()
    expect lines.size == 16
    expect lines[0] == "Name    Kind           Century  Softness  First trade"
    expect lines[1] == "Astrid  Viking         11th     4         music hall"
    expect lines[4] == "Quill   plague doctor  14th     2         dentist"
    expect lines[15] == "Bolt    robot          23rd     1         bathhouse"
  })
}

test "the help shows dare" with scenarios {
  with_tool(() => { expect run_command("--help").stdout.contains("\n  dare ") })
}
