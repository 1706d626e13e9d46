// These tests run the real main on a simulated machine.
import server/scenarios { run_command }

fn with_tool(scene: fn()) { scenarios.run(main, autostart: false, scene) }

test "trades lists what each business becomes" with scenarios {
  with_tool(() => {
    expect run_command("trades").stdout
      .contains("  barber       starch (1)     becomes pie shop: it's best not to ask\n")
  })
}

test "list has a line for each puzzle" with scenarios {
  with_tool(() => {
    listed = run_command("list").stdout
    expect listed.lines().size == 9
    expect listed.starts_with("1. There and Back             18th to 21st century, par 2\n")
  })
}
