// Playing a file that has no wanted street.
import server/scenarios { CommandResult, read_file, run_command, write_file }
import /src/main { expect_error, with_tool }

const no_first_nap = "There's no first nap to take. Change the draft's passengers or its line.\n"

// Saves the draft as draft.txt, and plays it.
fn expect_play(draft: Str, naps: Str, stdout: Str) {
  write_file("draft.txt", draft)
  expect run_command("play draft.txt {naps}")
    == CommandResult { stdout, stderr: "The picture is in street.svg\n" }
  expect read_file("street.svg") is not none
}

test "a draft can be played, but not solved" with scenarios {
  draft = "title: Trying Things Out\nline: 19 to 22\npassengers: priya mabel colin vega\n"
  stdout = """
    Trying Things Out

    Century   Shoulders on the tram (centuries of sleep), and the street
      19th      Mabel (1)
      20th      nobody
      21st YOU  Priya (4), Colin (2)
      22nd      Vega (2)

    You're in the 21st century.
    Priya, a student in a puffer jacket:
      in:priya     to the 19th, for a student oracle today
      out:priya    to the 22nd, too late to open a shop today
    Colin, a commuter in an anorak:
      in:colin     to the 19th, for a commuter tea room today
      out:colin    to the 22nd, too late to open a shop today

    """
  with_tool(() => {
    expect_play(draft, "", stdout)
    expect run_command("play draft.txt in:mabel").exit_code == 1
    for command in ["hint draft.txt", "solve draft.txt", "hint draft.txt in:mabel"] {
      expect_error(command, 2, "this is a draft, with no wanted street to aim for")
    }
  })
}

test "a draft with nobody on today's tram has no first nap" with scenarios {
  draft = "title: T\nline: 18 to 21\npassengers: beau mabel\n"
  stdout = """
    T

    Century   Shoulders on the tram (centuries of sleep), and the street
      18th      Beau (3)
      19th      Mabel (1)
      20th      nobody
      21st YOU  nobody

    You're in the 21st century.
    {no_first_nap}
    """
  with_tool(() => expect_play(draft, "", stdout))
}

test "a draft with only one stop has no first nap" with scenarios {
  draft = "title: One Stop\nline: 21 to 21\npassengers: dot\nshopkeepers: colin\n"
  stdout = """
    One Stop

    Century   Shoulders on the tram (centuries of sleep), and the street
      21st YOU  Dot (3)
                [1 commuter launderette]

    You're in the 21st century.
    Dot, a tourist in fleece:
      in:dot       no tram: this is the end of the line
      out:dot      no tram: this is the end of the line
    {no_first_nap}
    """
  with_tool(() => expect_play(draft, "", stdout))
}

test "a draft's first nap may be on an heir" with scenarios {
  draft = "title: Heir Only\nline: 19 to 21\npassengers: spike\nshopkeepers: mabel\n"
  stdout = """
    Heir Only

    Century   Shoulders on the tram (centuries of sleep), and the street
      19th      nobody
                [1 governess tea room]
      20th      Spike (1), Mabel II (3)
                [1 governess oracle]
      21st YOU  Mabel III (2)
                [1 governess bookie]

    You're in the 21st century.
    Mabel III, a governess in tweed:
      in:mabel3    to the 19th, for a governess music hall today
      out:mabel3   no tram: this is the end of the line

    """
  with_tool(() => expect_play(draft, "", stdout))
}

test "at a dead end after one nap, that nap is to be taken back" with scenarios {
  draft = "title: Closing Time\nline: 18 to 21\npassengers: beau spike colin\n"
  stdout = """
    Closing Time

    Nap 1: Colin, too polite to move, is left in the 19th century and opens a commuter launderette.

    Century   Shoulders on the tram (centuries of sleep), and the street
      18th      Beau (3)
      19th YOU  nobody
                [1 commuter launderette]
      20th      Spike (1), Colin II (3)
                [1 commuter bathhouse]
      21st      Colin III (2)
                [1 commuter tea room]

    You're in the 19th century.
    There's no shoulder left to sleep on. Take back a nap.

    """
  with_tool(() => expect_play(draft, "in:colin", stdout))
}
