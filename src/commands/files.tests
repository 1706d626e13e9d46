// A file's name in place of a puzzle's number.
import server/scenarios { CommandResult, read_file, run_command, write_file }
import /src/main { crowns, expect_error, with_tool }

const long_way = """
  title: The Long Way Home
  line: 19 to 23
  passengers: vega colin bolt dot
  shopkeepers: spike
  wanted: punk launderette, punk tea room

  """

test "play takes a file, and works out its par" with scenarios {
  stdout = """
    Crowns & Crusts, <Part 2> (par 3)
    Her Majesty's teeth: are the pies to blame?

    Nap 1: Mabel III, too polite to move, is left in the 22nd century and opens a governess bookie.
    Nap 2: Vega, too polite to move, is left in the 20th century and opens an astronaut barber.
    Nap 3: Bess V, too polite to move, is left in the 21st century and opens a queen dentist.

    Century   Shoulders on the tram (centuries of sleep), and the street
      16th      nobody
                [1 queen pawnshop]
      17th      Grace (2), Bess II (1)
                [1 queen music hall]
      18th      Bess III (1)
                [1 queen barber]
      19th      Bess IV (3)
                [1 queen pie shop] [2 governess tea room]
      20th      Spike (1), Mabel II (3)
                [1 back in 5 minutes] [2 governess oracle] [3 astronaut barber]
      21st YOU  Priya (4), Dot (3), Vega II (3)
                [1 queen dentist] [2 back in 5 minutes] [3 astronaut pie shop]
      22nd      Vega III (1), Bess VI (1)
                [1 queen smithy] [2 governess bookie] [3 astronaut dentist]

    Wanted in the 21st century, with you back home:
      No. 1  queen dentist              yes
      No. 2  nothing open               yes
      No. 3  astronaut pie shop         yes

    You're home, and the street is just right, in 3 naps. That's par.

    """
  with_tool(() => {
    write_file("crowns.txt", crowns)
    expect run_command("play crowns.txt out:mabel3 in:vega out:bess5")
      == CommandResult { stdout, stderr: "The picture is in street.svg\n" }
    expect read_file("street.svg") is some(svg)
      and svg.contains(">Crowns &amp; Crusts, &lt;Part 2&gt;</text>")
      and svg.contains(">home in 3 naps   par 3</text>")
  })
}

test "a file's puzzle may be won in more naps than its par" with scenarios {
  stdout = """
    The Long Way Home (par 2)

    Nap 1: Dot, too polite to move, is left in the 23rd century and opens a tourist oracle.
    Nap 2: Bolt, too polite to move, is left in the 22nd century and opens a robot bathhouse.
    Nap 3: Vega, too polite to move, is left in the 23rd century and opens an astronaut barber.
    Nap 4: Spike IV, too polite to move, is left in the 21st century and opens a punk tea room.

    Century   Shoulders on the tram (centuries of sleep), and the street
      19th      nobody
      20th      nobody
                [1 punk ironmonger]
      21st YOU  Colin (2), Spike II (3)
                [1 punk launderette] [2 punk tea room]
      22nd      Spike III (3), Spike V (3)
                [1 punk bathhouse] [2 punk oracle] [3 robot bathhouse]
      23rd      Bolt II (2), Spike VI (2)
                [1 back in 5 minutes] [2 punk bookie] [3 robot tea room] [4 tourist oracle] [5 astronaut barber]

    Wanted in the 21st century, with you back home:
      No. 1  punk launderette           yes
      No. 2  punk tea room              yes

    You're home, and the street is just right, in 4 naps. Par is 2.

    """
  with_tool(() => {
    write_file("long.txt", long_way)
    expect run_command("play long.txt out:dot in:bolt out:vega in:spike4")
      == CommandResult { stdout, stderr: "The picture is in street.svg\n" }
  })
}

test "a puzzle with no finish, or none needed, is refused whatever the naps" with scenarios {
  (command, option) = each(
    ("play", ""),
    ("hint", ""),
    ("solve", " --within 0"),
    ("hint", " --within 99"),
    ("dare", ""),
  )
  with_tool(() => {
    write_file(
      "back.txt",
      "title: Back to Front\nline: 18 to 21\npassengers: beau mabel colin dot\nwanted: dandy barber, tourist music hall\n",
    )
    write_file(
      "done.txt",
      "title: Nothing to Do\nline: 18 to 22\npassengers: priya colin mabel vega\nshopkeepers: beau\nwanted: dandy smithy\n",
    )
    for naps in ["", " in:dot", " in:colin", " zzz"] {
      expect_error("{command} back.txt{naps}{option}", 1, "there's no way to finish within 12 naps")
      expect_error(
        "{command} done.txt{naps}{option}",
        1,
        "this puzzle is already won, before any nap",
      )
    }

    expect read_file("street.svg") is none
  })
}

test "a file that breaks the rules exits with 2, and one that can't be read with 3" with scenarios {
  command = each("play", "hint", "solve", "dare")
  with_tool(() => {
    write_file(
      "bread.txt",
      "title: Daily Bread\nline: 18 to 21\npassengers: beau mabel colin dot\nwanted: tourist bakery, dandy barber\n",
    )
    expect_error(
      "{command} bread.txt",
      2,
      "line 4, bakery: there's no such trade: see `polite trades`",
    )
    write_file("mine/short.txt", "title: Short\npassengers: dot\n")
    expect_error("{command} mine/short.txt", 2, "the puzzle has no line field")
    write_file(
      "tab.txt",
      "# A tab in the title\nline: 19 to 21\ntitle: Forty\tWinks\npassengers: mabel colin\n",
    )
    expect_error(
      "{command} tab.txt",
      2,
      "line 3, Forty\tWinks: a title can't have the unprintable U+0009",
    )

    expect_error("{command} absent.txt", 3, `"absent.txt": no such file or folder`)
    expect run_command("{command} mine").exit_code == 3
    expect read_file("street.svg") is none
  })
}

test "an integer means the book, even if there's a file of that name" with scenarios {
  with_tool(() => {
    for name in ["1", "+1", "10", "-1", "99999999999999999999"] { write_file(name, crowns) }
    for name in ["1", "+1"] {
      expect run_command("solve {name}").stdout == "Fewest naps: 2\nin:dot out:beau\n"
    }

    for name in ["10", "-1", "99999999999999999999"] {
      expect_error("solve {name}", 2, "there's no puzzle {name}: choose from 1 to 9")
    }

    expect run_command("solve ./1").stdout.starts_with("Fewest naps: 3\n")
  })
}

test "the picture never replaces the puzzle" with scenarios {
  (name, option) = each(("street.svg", ""), ("crowns.txt", " -o ./crowns.txt"))
  contents = each(crowns, long_way)
  with_tool(() => {
    write_file(name, contents)
    expect_error(
      "play {name}{option}",
      2,
      "the picture would replace the puzzle: choose another file with -o",
    )
    expect read_file(name) == contents
  })
}
