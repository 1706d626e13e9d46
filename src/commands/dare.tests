// `dare`: the file that it prints, the streets that it refuses, and `--title`.
import shlex
import system
import server/scenarios { CommandResult, read_file, run_command, write_file }
import /src/main { crowns, expect_error, with_tool }

test "dare prints a book puzzle with a new street, and without its number or story" with scenarios {
  with_tool(() => {
    expect run_command("dare 1 in:colin out:mabel out:colin2") == CommandResult {
      stdout: "title: There and Back\nline: 18 to 21\npassengers: beau mabel colin dot\nwanted: commuter bathhouse, governess oracle\n",
    }

    naps =
      "in:priya in:pip3 in:quill in:odo out:astrid out:quill4 out:odo8 out:quill5 in:vega out:odo9"
    stdout = """
      title: The Last Tram to Valhalla
      line: 11 to 22
      passengers: astrid odo giles quill beau spike priya vega
      shopkeepers: pip
      wanted: monk smithy, student pawnshop, jester oracle, astronaut pie shop, Viking launderette

      """
    expect run_command("dare 9 {naps}") == CommandResult { stdout }
  })
}

test "dare tidies a draft, keeps its story, and changes no file" with scenarios {
  draft = """
    # Not for sending
    Shopkeepers: Bess MABEL
    line: 16 to 22

    story: Her Majesty's teeth: are the pies to blame?
    passengers:  priya dot spike grace vega
    title: Crowns & Crusts

    """
  stdout = """
    title: Crowns & Crusts
    story: Her Majesty's teeth: are the pies to blame?
    line: 16 to 22
    passengers: priya dot spike grace vega
    shopkeepers: bess mabel
    wanted: queen dentist, empty, astronaut pie shop

    """
  with_tool(() => {
    write_file("crowns.txt", draft)
    expect run_command("dare crowns.txt out:mabel3 in:vega out:bess5") == CommandResult { stdout }
    expect read_file("crowns.txt") == draft and read_file("street.svg") is none
  })
}

test "dare replaces a file's title and wanted street, and drops its story" with scenarios {
  naps = "out:mabel3 in:vega out:bess5 out:vega2 in:bess6"
  stdout = """
    title: Beat This: No. 2
    line: 16 to 22
    passengers: priya dot spike grace vega
    shopkeepers: bess mabel
    wanted: queen dentist, empty, empty, queen smithy

    """
  with_tool(() => {
    write_file("old.txt", crowns)
    expect run_command("dare old.txt {naps} --title 'Beat This: No. 2'") == CommandResult { stdout }
    expect run_command("dare --title -Zzz- old.txt {naps}").stdout.starts_with("title: -Zzz-\n")
  })
}

test "dare refuses a street with nothing open, or a shop beyond No. 6" with scenarios {
  with_tool(() => {
    for command in ["dare 1", "dare 3 out:colin", "dare 4 out:grace5"] {
      expect_error(command, 1, "nothing is open in the 21st century, so there's no street to want")
    }

    write_file(
      "wide.txt",
      "title: Long Street\nline: 14 to 23\npassengers: spike quill beau mabel bolt priya\nshopkeepers: colin bess pip\n",
    )
    expect_error(
      "dare wide.txt in:bess6 in:spike in:mabel out:beau",
      1,
      "a shop is open at No. 7, and a puzzle can't want one beyond No. 6",
    )
  })
}

test "dare refuses a street that a friend couldn't play for" with scenarios {
  with_tool(() => {
    expect_error(
      "dare 1 in:dot",
      1,
      "your friend would have no way to finish at home with this street within 12 naps",
    )
    for command in ["dare 4", "dare 4 out:dot"] {
      expect_error(
        command,
        1,
        "the puzzle begins with this street, so your friend would already have won",
      )
    }
  })
}

test "dare fails as play does, for a bad number or a bad nap" with scenarios {
  (rest, exit_code) = each(("1 in:dot out:colin", 1), ("1 in:dot zzz", 2), ("10", 2))
  with_tool(() => {
    dared = run_command("dare {rest}")
    expect dared.exit_code == exit_code and dared.stdout == ""
    expect dared == run_command("play {rest}")
  })
}

test "a title that breaks a file's rules exits with 2, whatever the naps" with scenarios {
  (title, problem) = each(
    ("A{"a".repeat(38)}h!", "it has 41 characters, and there's room for 40"),
    ("", "a title can't be blank"),
    (" \u{a0}", "a title can't be blank"),
    ("a\tb", "a title can't have the unprintable U+0009"),
    ("Forty\tWinks", "a title can't have the unprintable U+0009"),
    ("x\nshopkeepers: spike", "a title can't have the unprintable U+000A"),
    // These two are UTF-8, though the command line would hold the bytes of an é in the same way.
    (
      system.decode_file_name("\u{10fec3}\u{10fea9}"),
      "a title can't have the unprintable U+10FEC3",
    ),
  )
  with_tool(() => {
    for naps in ["in:dot out:beau", "in:beau", ""] {
      expect_error("dare 1 {naps} --title '{title}'", 2, "--title: {problem}")
    }
  })
}

test "a title in Latin-1 is refused for not being UTF-8" with scenarios {
  title = system.decode_file_name(['C', 'a', 'f', 0xe9])
  with_tool(() => {
    expect_error(
      "dare 1 in:colin out:mabel out:colin2 --title {title}",
      2,
      "--title: a title has to be UTF-8",
    )
  })
}

test "whatever bytes a title has, it's only blamed for what was typed" (start: Text, rest: List<u8>)
    with scenarios {
  typed = concat([start, rest]).filter(byte => byte != 0)  // No argument can hold a zero byte.
  option = shlex.join(["--title", system.decode_file_name(typed)])
  with_tool(() => {
    told = run_command("dare 1 in:dot out:beau {option}")
    text = typed.utf8() else {
      expect told
        == CommandResult { exit_code: 2, stderr: "polite: --title: a title has to be UTF-8\n" }
      return
    }

    expect not told.stderr.contains("UTF-8")
    if told.stderr.trim().cut_text("U+").1 is some(code) {
      expect text.char_list().any(letter => Int(letter).hex(4).upper_ascii() == code)
    }
  })
}
