// These tests run the real main on a simulated machine.
import shlex
import server/scenarios { CommandResult, read_file, run_command, write_file }

pub fn with_tool(scene: fn()) { scenarios.run(main, autostart: false, scene) }

pub fn expect_error(command: Str, exit_code: u8, message: Str) {
  expect run_command(command) == CommandResult { exit_code, stderr: "polite: {message}\n" }
}

pub const crowns = """
  title: Crowns & Crusts, <Part 2>
  story: Her Majesty's teeth: are the pies to blame?
  line: 16 to 22
  passengers: priya dot spike grace vega
  shopkeepers: bess mabel
  wanted: queen dentist, empty, astronaut pie shop

  """

test "trades lists what each business becomes" with scenarios {
  with_tool(() => {
    expect run_command("trades").stdout
      .contains("  barber       starch (1)     becomes pie shop: it's best not to ask\n")
  })
}

test "cast gives each person's name, kind, century, softness and first trade" with scenarios {
  with_tool(() => {
    lines = run_command("cast").stdout.lines()
    expect lines.size == 16
    expect lines[0] == "Name    Kind           Century  Softness  First trade"
    expect lines[1] == "Astrid  Viking         11th     4         music hall"
    expect lines[4] == "Quill   plague doctor  14th     2         dentist"
    expect lines[15] == "Bolt    robot          23rd     1         bathhouse"
  })
}

test "list has a line for each puzzle" with scenarios {
  with_tool(() => {
    listed = run_command("list").stdout
    expect listed.lines().size == 9
    expect listed.starts_with("1. There and Back             18th to 21st century, par 2\n")
  })
}

test "hint gives one nap, and solve gives them all" with scenarios {
  with_tool(() => {
    expect run_command("hint 2").stdout
      == "Try in:colin, to the 19th, for a commuter tea room today. You can finish in 3 naps, counting that one.\n"
    expect run_command("solve 2").stdout == "Fewest naps: 3\nin:colin out:mabel out:colin2\n"
    expect run_command("solve 2 in:colin").stdout == "Fewest naps: 2\nout:mabel out:colin2\n"
    expect run_command("{each("hint", "solve")} 1 in:dot out:beau").stdout
      == "You're home, and the street is just right.\n"
    expect_error("solve 2 --within 2", 1, "there's no way to finish with --within 2")
  })
}

test "from a lost position, the solver says what to take back" with scenarios {
  with_tool(() => {
    expect run_command("solve 2 in:colin out:mabel in:spike").stdout
      == "There's no way to finish from here within 12 naps. Take back in:spike.\nFewest naps: 1\nout:colin2\n"
    expect run_command("hint 1 in:colin out:mabel").stdout
      .contains("Take back in:colin out:mabel.\nTry in:dot,")
  })
}

test "a limit too low for the whole puzzle still finds a finish from part way" with scenarios {
  with_tool(() => {
    expect_error("hint 4 --within 3", 1, "there's no way to finish with --within 3")
    expect run_command("hint 4 in:dot in:beau --within 3").stdout
      == "There's no way to finish from here within 3 naps. Take back in:beau.\n"
        + run_command("hint 4 in:dot --within 3").stdout
    expect_error("hint 4 in:dot in:beau --within 2", 1, "there's no way to finish with --within 2")
  })
}

test "rules explains the game" with scenarios {
  with_tool(() => {
    expect run_command("rules").stdout.contains("A nap is forbidden if")
  })
}

test "play takes a file, and works out its par" with scenarios {
  stdout = """
    Crowns & Crusts, <Part 2> (par 3)
    Her Majesty's teeth: are the pies to blame?

    Nap 1: Mabel III, too polite to move, is left in the 22nd century and opens a governess bookie.
    Nap 2: Vega, too polite to move, is left in the 20th century and opens an astronaut barber.
    Nap 3: Bess V, too polite to move, is left in the 21st century and opens a queen dentist.

    Century   Shoulders on the tram (centuries of sleep), and the street
      16th      nobody
                [1 queen pawnshop]
      17th      Grace (2), Bess II (1)
                [1 queen music hall]
      18th      Bess III (1)
                [1 queen barber]
      19th      Bess IV (3)
                [1 queen pie shop] [2 governess tea room]
      20th      Spike (1), Mabel II (3)
                [1 back in 5 minutes] [2 governess oracle] [3 astronaut barber]
      21st YOU  Priya (4), Dot (3), Vega II (3)
                [1 queen dentist] [2 back in 5 minutes] [3 astronaut pie shop]
      22nd      Vega III (1), Bess VI (1)
                [1 queen smithy] [2 governess bookie] [3 astronaut dentist]

    Wanted in the 21st century, with you back home:
      No. 1  queen dentist              yes
      No. 2  nothing open               yes
      No. 3  astronaut pie shop         yes

    You're home, and the street is just right, in 3 naps. That's par.

    """
  with_tool(() => {
    write_file("crowns.txt", crowns)
    expect run_command("play crowns.txt out:mabel3 in:vega out:bess5")
      == CommandResult { stdout, stderr: "The picture is in street.svg\n" }
    expect read_file("street.svg") is some(svg)
      and svg.contains(">Crowns &amp; Crusts, &lt;Part 2&gt;</text>")
      and svg.contains(">home in 3 naps   par 3</text>")
  })
}

test "hint and solve take a file" with scenarios {
  distance = """
    # Two doors down from herself

    WANTED:  Queen Dentist,empty,  empty , queen smithy
    shopkeepers: Bess MABEL
    line: 16 to 22

    passengers:   dot spike grace vega priya  
    title: Keeping Her Distance

    """
  with_tool(() => {
    write_file("crowns.txt", crowns)
    expect run_command("hint crowns.txt out:mabel3 in:vega out:spike").stdout
      == "There's no way to finish from here within 12 naps. Take back out:spike.\nTry out:bess5, to the 21st, for a queen dentist today. You can finish in 1 nap, counting that one.\n"
    expect_error("solve crowns.txt --within 2", 1, "there's no way to finish with --within 2")

    write_file("mine/distance", distance)
    expect run_command("solve mine/distance") == CommandResult {
      stdout: "Fewest naps: 5\nout:mabel3 in:vega out:bess5 out:vega2 in:bess6\n",
    }
  })
}

test "a puzzle with no finish, or none needed, is refused whatever the naps" with scenarios {
  (command, option) = each(
    ("play", ""),
    ("hint", ""),
    ("solve", " --within 0"),
    ("hint", " --within 99"),
    ("dare", ""),
  )
  with_tool(() => {
    write_file(
      "back.txt",
      "title: Back to Front\nline: 18 to 21\npassengers: beau mabel colin dot\nwanted: dandy barber, tourist music hall\n",
    )
    write_file(
      "done.txt",
      "title: Nothing to Do\nline: 18 to 22\npassengers: priya colin mabel vega\nshopkeepers: beau\nwanted: dandy smithy\n",
    )
    for naps in ["", " in:dot", " in:colin", " zzz"] {
      expect_error("{command} back.txt{naps}{option}", 1, "there's no way to finish within 12 naps")
      expect_error(
        "{command} done.txt{naps}{option}",
        1,
        "this puzzle is already won, before any nap",
      )
    }

    expect read_file("street.svg") is none
  })
}

test "a file that breaks the rules exits with 2, and one that can't be read with 3" with scenarios {
  command = each("play", "hint", "solve", "dare")
  with_tool(() => {
    write_file(
      "bread.txt",
      "title: Daily Bread\nline: 18 to 21\npassengers: beau mabel colin dot\nwanted: tourist bakery, dandy barber\n",
    )
    expect_error(
      "{command} bread.txt",
      2,
      "line 4, bakery: there's no such trade: see `polite trades`",
    )
    write_file("mine/short.txt", "title: Short\npassengers: dot\n")
    expect_error("{command} mine/short.txt", 2, "the puzzle has no line field")

    expect run_command("{command} absent.txt").exit_code == 3
    expect run_command("{command} mine").exit_code == 3
    expect read_file("street.svg") is none
  })
}

test "an integer means the book, even if there's a file of that name" with scenarios {
  with_tool(() => {
    for name in ["1", "+1", "10", "-1", "99999999999999999999"] { write_file(name, crowns) }
    for name in ["1", "+1"] {
      expect run_command("solve {name}").stdout == "Fewest naps: 2\nin:dot out:beau\n"
    }

    for name in ["10", "-1", "99999999999999999999"] {
      expect_error("solve {name}", 2, "there's no puzzle {name}: choose from 1 to 9")
    }

    expect run_command("solve ./1").stdout.starts_with("Fewest naps: 3\n")
  })
}

test "the picture never replaces the puzzle" with scenarios {
  (name, option) = each(("street.svg", ""), ("crowns.txt", " -o ./crowns.txt"))
  with_tool(() => {
    write_file(name, crowns)
    expect_error(
      "play {name}{option}",
      2,
      "the picture would replace the puzzle: choose another file with -o",
    )
    expect read_file(name) == crowns
  })
}

test "invent prints a file that's ready to play, the same each time" with scenarios {
  stdout = """
    title: A Season Ticket to Forty Winks
    story: The guidebook insists that there's a tourist bookie. Nobody likes to make a fuss.
    line: 15 to 21
    passengers: bess grace mabel colin dot priya
    shopkeepers: pip beau
    wanted: jester ironmonger, dandy bathhouse, tourist bookie, empty, queen barber

    """
  with_tool(() => {
    expect run_command(each("invent 7", "invent 7 --par 5")) == CommandResult { stdout }
    write_file("new.txt", stdout)
    expect run_command("play new.txt").stdout
      .starts_with("A Season Ticket to Forty Winks (par 5)\n")
  })
}

test "invent exits with 2 for any other seed or par" with scenarios {
  with_tool(() => {
    for rest in [
      "7 --par 11", "7 --par 3", "7 --par", "7 --par x", "-1", "1000000000", "1.5", "--par 5",
      "7 8",
    ] {
      expect run_command("invent {rest}") is CommandResult { exit_code: 2, stdout: "", .. }
    }
  })
}

test "dare prints a book puzzle with a new street, and without its number or story" with scenarios {
  with_tool(() => {
    expect run_command("dare 1 in:colin out:mabel out:colin2") == CommandResult {
      stdout: "title: There and Back\nline: 18 to 21\npassengers: beau mabel colin dot\nwanted: commuter bathhouse, governess oracle\n",
    }

    naps =
      "in:priya in:pip3 in:quill in:odo out:astrid out:quill4 out:odo8 out:quill5 in:vega out:odo9"
    stdout = """
      title: The Last Tram to Valhalla
      line: 11 to 22
      passengers: astrid odo giles quill beau spike priya vega
      shopkeepers: pip
      wanted: monk smithy, student pawnshop, jester oracle, astronaut pie shop, Viking launderette

      """
    expect run_command("dare 9 {naps}") == CommandResult { stdout }
  })
}

test "dare tidies a draft, keeps its story, and changes no file" with scenarios {
  draft = """
    # Not for sending
    Shopkeepers: Bess MABEL
    line: 16 to 22

    story: Her Majesty's teeth: are the pies to blame?
    passengers:  priya dot spike grace vega
    title: Crowns & Crusts

    """
  stdout = """
    title: Crowns & Crusts
    story: Her Majesty's teeth: are the pies to blame?
    line: 16 to 22
    passengers: priya dot spike grace vega
    shopkeepers: bess mabel
    wanted: queen dentist, empty, astronaut pie shop

    """
  with_tool(() => {
    write_file("crowns.txt", draft)
    expect run_command("dare crowns.txt out:mabel3 in:vega out:bess5") == CommandResult { stdout }
    expect read_file("crowns.txt") == draft and read_file("street.svg") is none
  })
}

test "dare refuses a street with nothing open, or a shop beyond No. 6" with scenarios {
  with_tool(() => {
    for command in ["dare 1", "dare 3 out:colin", "dare 4 out:grace5"] {
      expect_error(command, 1, "nothing is open in the 21st century, so there's no street to want")
    }

    write_file(
      "wide.txt",
      "title: Long Street\nline: 14 to 23\npassengers: spike quill beau mabel bolt priya\nshopkeepers: colin bess pip\n",
    )
    expect_error(
      "dare wide.txt in:bess6 in:spike in:mabel out:beau",
      1,
      "a shop is open at No. 7, and a puzzle can't want one beyond No. 6",
    )
  })
}

test "dare fails as play does, for a bad number or a bad nap" with scenarios {
  (rest, exit_code) = each(("1 in:dot out:colin", 1), ("1 in:dot zzz", 2), ("10", 2))
  with_tool(() => {
    dared = run_command("dare {rest}")
    expect dared.exit_code == exit_code and dared.stdout == ""
    expect dared == run_command("play {rest}")
  })
}

test "the help shows dare" with scenarios {
  with_tool(() => { expect run_command("--help").stdout.contains("\n  dare ") })
}

test "dare refuses a street that a friend couldn't play for" with scenarios {
  with_tool(() => {
    expect_error(
      "dare 1 in:dot",
      1,
      "your friend would have no way to finish at home with this street within 12 naps",
    )
    for command in ["dare 4", "dare 4 out:dot"] {
      expect_error(
        command,
        1,
        "the puzzle begins with this street, so your friend would already have won",
      )
    }
  })
}

test "dare replaces a file's title and wanted street, and drops its story" with scenarios {
  naps = "out:mabel3 in:vega out:bess5 out:vega2 in:bess6"
  stdout = """
    title: Beat This: No. 2
    line: 16 to 22
    passengers: priya dot spike grace vega
    shopkeepers: bess mabel
    wanted: queen dentist, empty, empty, queen smithy

    """
  with_tool(() => {
    write_file("old.txt", crowns)
    expect run_command("dare old.txt {naps} --title 'Beat This: No. 2'") == CommandResult { stdout }
    expect run_command("dare --title -Zzz- old.txt {naps}").stdout.starts_with("title: -Zzz-\n")
  })
}

test "a title that breaks a file's rules exits with 2, whatever the naps" with scenarios {
  (title, problem) = each(
    ("A{"a".repeat(38)}h!", "it has 41 characters, and there's room for 40"),
    ("", "a title can't be blank"),
    (" \u{a0}", "a title can't be blank"),
    ("a\tb", "a title can't have the unprintable U+0009"),
    ("x\nshopkeepers: spike", "a title can't have the unprintable U+000A"),
    // These two are UTF-8, though the command line would hold the bytes of an é in the same way.
    (
      system.decode_file_name("\u{10fec3}\u{10fea9}"),
      "a title can't have the unprintable U+10FEC3",
    ),
  )
  with_tool(() => {
    for naps in ["in:dot out:beau", "in:beau", ""] {
      expect_error("dare 1 {naps} --title '{title}'", 2, "--title: {problem}")
    }
  })
}

test "a title in Latin-1 is refused for not being UTF-8" with scenarios {
  title = system.decode_file_name(['C', 'a', 'f', 0xe9])
  with_tool(() => {
    expect_error(
      "dare 1 in:colin out:mabel out:colin2 --title {title}",
      2,
      "--title: a title has to be UTF-8",
    )
  })
}

test "whatever bytes a title has, it's only blamed for what was typed" (start: Text, rest: List<u8>)
    with scenarios {
  typed = concat([start, rest]).filter(byte => byte != 0)  // No argument can hold a zero byte.
  option = shlex.join(["--title", system.decode_file_name(typed)])
  with_tool(() => {
    told = run_command("dare 1 in:dot out:beau {option}")
    text = typed.utf8() else {
      expect told
        == CommandResult { exit_code: 2, stderr: "polite: --title: a title has to be UTF-8\n" }
      return
    }

    expect not told.stderr.contains("UTF-8")
    if told.stderr.trim().cut_text("U+").1 is some(code) {
      expect text.char_list().any(letter => Int(letter).hex(4).upper_ascii() == code)
    }
  })
}

const again = """
  title: There and Back Again
  line: 18 to 21
  passengers: beau mabel colin dot
  wanted: tourist music hall, dandy barber

  """

const slow_warning =
  "Looking more than 12 naps ahead can take minutes or longer. Ctrl-C stops it.\n"

test "a long search in a file comes with a warning, and the same advice" with scenarios {
  with_tool(() => {
    write_file("again.txt", again)
    expect run_command("hint again.txt in:colin --within 13") == CommandResult {
      stdout: "There's no way to finish from here within 13 naps. Take back in:colin.\nTry in:dot, to the 18th, for a tourist music hall today. You can finish in 2 naps, counting that one.\n",
      stderr: slow_warning,
    }

    expect run_command("solve again.txt --within 255")
      == CommandResult { stdout: "Fewest naps: 2\nin:dot out:beau\n", stderr: slow_warning }
  })
}

test "only a search of a file, more than 12 naps ahead, is warned of" with scenarios {
  (command, within) = (each("hint", "solve"), each(0, 12, 13, 255))
  with_tool(() => {
    write_file("again.txt", again)
    write_file("draft.txt", again.cut_text("wanted").0)
    write_file("hopeless.txt", again.replace("dandy barber", "robot barber"))
    write_file("faulty.txt", again.replace("barber", "bakery"))

    // The file has the book's first puzzle. These naps are none, a win, and two to take back.
    for naps in ["", "in:dot out:beau", "in:colin out:mabel"] {
      in_book = run_command("{command} 1 {naps} --within {within}")
      expect not in_book.stderr.contains("minutes")

      stderr = if within > 12 { slow_warning + in_book.stderr } else { in_book.stderr }
      expect run_command("{command} again.txt {naps} --within {within}")
        == CommandResult { ..in_book, stderr }
    }

    for refused in [
      "again.txt in:beau", "again.txt zzz", "draft.txt", "hopeless.txt", "faulty.txt", "absent.txt",
    ] {
      told = run_command("{command} {refused} --within {within}")
      expect told.exit_code != 0 and told.stderr.lines().size == 1
      expect told == run_command("{command} {refused}")
    }
  })
}
