// These tests run the real main on a simulated machine.
import server/scenarios { run_command }

fn with_tool(scene: fn()) { scenarios.run(main, autostart: false, scene) }

test "trades lists what each business becomes" with scenarios {
  with_tool(() => {
    expect run_command("trades").stdout
      .contains("  barber       starch (1)     becomes pie shop: it's best not to ask\n")
  })
}
