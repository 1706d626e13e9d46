// What the tests in commands/ share. They run the real main on a simulated machine.
import server/scenarios { CommandResult, run_command }

pub fn with_tool(scene: fn()) { scenarios.run(main, autostart: false, scene) }

pub fn expect_error(command: Str, exit_code: u8, message: Str) {
  expect run_command(command) == CommandResult { exit_code, stderr: "polite: {message}\n" }
}

pub const crowns = """
  title: Crowns & Crusts, <Part 2>
  story: Her Majesty's teeth: are the pies to blame?
  line: 16 to 22
  passengers: priya dot spike grace vega
  shopkeepers: bess mabel
  wanted: queen dentist, empty, astronaut pie shop

  """
