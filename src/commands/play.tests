// `play` in the book's puzzles: what it prints, refuses and saves.
import server/scenarios { CommandResult, read_file, run_command }
import /src/main { expect_error, with_tool }
import /src/picture/picture
import /src/session { Session }

test "play shows the story so far, all of history, and the naps on offer" with scenarios {
  stdout = """
    2. The Family Shoulder (par 3)
    You have ruined one man's evening. His descendants are just as polite.

    Nap 1: Colin, too polite to move, is left in the 19th century and opens a commuter launderette.
    Nap 2: Mabel, too polite to move, is left in the 20th century and opens a governess tea room.

    Century   Shoulders on the tram (centuries of sleep), and the street
      19th      nobody
                [1 commuter launderette]
      20th YOU  Spike (1), Colin II (3)
                [1 commuter bathhouse] [2 governess tea room]
      21st      Colin III (2), Mabel II (3)
                [1 commuter tea room] [2 governess oracle]

    Wanted in the 21st century, with you back home:
      No. 1  commuter bathhouse         no, commuter tea room
      No. 2  governess oracle           yes

    You're in the 20th century.
    Spike, a punk in studs:
      in:spike     to the 19th, for a punk bathhouse today
      out:spike    to the 21st, for a punk ironmonger today
    Colin II, a commuter in towelling:
      in:colin2    to the 19th, for a commuter oracle today
      out:colin2   to the 21st, for a commuter bathhouse today

    """
  with_tool(() => {
    expect run_command("play 2 in:colin out:mabel")
      == CommandResult { stdout, stderr: "The picture is in street.svg\n" }
  })
}

test "play shows closed shops, wrong signs and forbidden naps" with scenarios {
  stdout = """
    6. Mind Your Grandmother (par 6)
    Once you've slept on someone, you must let their ancestors be.

    Nap 1: Priya, too polite to move, is left in the 17th century and opens a student bathhouse.
    Nap 2: Pip III, too polite to move, is left in the 20th century and opens a jester pie shop.
    Nap 3: Priya IV, too polite to move, is left in the 18th century and opens a student bookie.
    Nap 4: Beau, too polite to move, is left in the 21st century and opens a dandy barber.
    Nap 5: Colin, too polite to move, is left in the 19th century and opens a commuter launderette.

    Century   Shoulders on the tram (centuries of sleep), and the street
      15th      nobody
                [1 jester music hall]
      16th      Pip II (1)
                [1 jester barber]
      17th      Grace (2)
                [1 back in 5 minutes] [2 student bathhouse]
      18th      Priya II (2)
                [1 student bookie] [2 student tea room]
      19th YOU  Priya III (3), Priya V (2)
                [1 student pawnshop] [2 student oracle] [3 commuter launderette]
      20th      Spike (1), Priya VI (1), Colin II (3)
                [1 student music hall] [2 back in 5 minutes] [3 commuter bathhouse] [4 jester pie shop]
      21st      Dot (3), Pip IV (1), Priya VII (1), Colin III (2)
                [1 student barber] [2 dandy barber] [3 commuter tea room] [4 jester dentist]

    Wanted in the 21st century, with you back home:
      No. 1  student oracle             no, student barber
      No. 2  dandy barber               yes
      No. 3  jester bathhouse           no, commuter tea room
      No. 4  pirate pie shop            no, jester dentist

    You're in the 19th century.
    Priya III, a student in velvet:
      in:priya3    forbidden: it would erase Priya IV, whom you've already moved
      out:priya3   forbidden: it would erase Priya IV, whom you've already moved
    Priya V, a student in felt:
      in:priya5    to the 17th, for a student dentist today
      out:priya5   to the 21st, for a student pawnshop today

    """
  with_tool(() => {
    expect run_command("play 6 in:priya out:pip3 in:priya4 out:beau in:colin")
      == CommandResult { stdout, stderr: "The picture is in street.svg\n" }
  })
}

test "play tells of a win, a paradox and a dead end" with scenarios {
  with_tool(() => {
    expect run_command("play 1 in:dot out:beau").stdout
      .ends_with("just right, in 2 naps. That's par.\n")
    expect run_command("play 6 in:priya out:pip3 in:priya4 out:beau in:colin").stdout
      .contains("in:priya3    forbidden: it would erase Priya IV, whom you've already moved\n")
    expect run_command("play 2 in:colin out:mabel in:spike").stdout.ends_with("Take back a nap.\n")
  })
}

test "a refused nap exits with 1, and a mistyped command with 2" with scenarios {
  with_tool(() => {
    expect_error(
      "play 1 in:beau",
      1,
      "nap 1, in:beau, from the 21st century: nobody of that name is on this tram",
    )
    expect_error(
      "play 1 out:dot",
      1,
      "nap 1, out:dot, from the 21st century: no tram: this is the end of the line",
    )
    expect_error(
      "play 6 in:priya out:pip3 in:priya4 out:beau in:colin in:priya3",
      1,
      "nap 6, in:priya3, from the 19th century: forbidden: it would erase Priya IV, whom you've already moved",
    )
    expect_error("play 1 in:dot zzz", 2, "nap 2, zzz: write a nap like in:dot or out:colin2")
    expect_error("play 0", 2, "there's no puzzle 0: choose from 1 to 9")
    expect_error("play 10", 2, "there's no puzzle 10: choose from 1 to 9")
  })
}

test "play saves its picture, unless a nap is refused" with scenarios {
  with_tool(() => {
    expect run_command("play 1 in:beau").exit_code == 1 and read_file("street.svg") is none

    expect run_command("play 1 in:dot").exit_code == 0
    expect read_file("street.svg") == picture.draw(Session(1, ["in:dot"]))

    expect run_command("play 2 -o other.svg").exit_code == 0
    expect read_file("other.svg") == picture.draw(Session(2, []))
    expect run_command("play 2 -o missing/other.svg").exit_code == 3
    expect run_command("play 2 -o 'my street.svg'").stderr
      == "The picture is in \"my street.svg\"\n"
  })
}
