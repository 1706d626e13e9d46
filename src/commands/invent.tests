// `invent`: the file that it prints, and the seeds and pars that it refuses.
import server/scenarios { CommandResult, run_command, write_file }
import /src/main { with_tool }

test "invent prints a file that's ready to play, the same each time" with scenarios {
  stdout = """
    title: A Season Ticket to Forty Winks
    story: The guidebook insists that there's a tourist bookie. Nobody likes to make a fuss.
    line: 15 to 21
    passengers: bess grace mabel colin dot priya
    shopkeepers: pip beau
    wanted: jester ironmonger, dandy bathhouse, tourist bookie, empty, queen barber

    """
  with_tool(() => {
    expect run_command(each("invent 7", "invent 7 --par 5")) == CommandResult { stdout }
    write_file("new.txt", stdout)
    expect run_command("play new.txt").stdout
      .starts_with("A Season Ticket to Forty Winks (par 5)\n")
  })
}

test "invent takes a par" with scenarios {
  stdout = """
    title: All Change for Good Manners
    story: You dreamt, somewhere near the depot, of a queen smithy. Best to sleep on it.
    line: 15 to 23
    passengers: grace mabel spike colin dot priya vega bolt
    shopkeepers: bess beau pip
    wanted: jester launderette, queen smithy, empty, queen bathhouse, punk ironmonger

    """
  with_tool(() => {
    expect run_command("invent 42 --par 4") == CommandResult { stdout }
  })
}

test "invent exits with 2 for any other seed or par" with scenarios {
  with_tool(() => {
    for rest in [
      "7 --par 11", "7 --par 3", "7 --par", "7 --par x", "-1", "1000000000", "1.5", "--par 5",
      "7 8",
    ] {
      expect run_command("invent {rest}") is CommandResult { exit_code: 2, stdout: "", .. }
    }
  })
}
