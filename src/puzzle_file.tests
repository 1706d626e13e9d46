import ./book
import ./helpers { wander }
import ./notation
import ./session { Session }
import ./words

const sample = """
  title: Mind the Gap
  story: Two tea rooms, and no shared wall.
  line: 14 to 23
  passengers: beau mabel spike colin dot priya bolt
  shopkeepers: quill
  wanted: plague doctor tea room, empty, robot tea room

  """

// The sample, with other text in place of the line of this number.

fn with_line(number: Int, text: Str) -> Text {
  var lines = sample.lines()
  lines[number - 1] = text
  lines.join("\n")
}

test "the sample is the book's fifth puzzle" {
  expect read(sample) == Page {
    title: "Mind the Gap",
    story: "Two tea rooms, and no shared wall.",
    puzzle: book.levels[4].page.puzzle,
  }
}

test "order, case, comments, spaces and line ends make no difference" {
  lines = [
    "\u{feff}# title: Not This One",
    "WANTED:  Plague  Doctor TEA room,EMPTY ,\trobot tea room ",
    "  ",
    "  Shopkeepers : QUILL",
    "story:Two tea rooms, and no shared wall.\u{a0}",
    "passengers: Beau mabel   spike\tcolin dot priya bolt",
    "line:  14  TO 23",
    "Title:   Mind the Gap  ",
  ]
  expect read(lines.join(each("\n", "\r\n"))) == read(sample)
}

test "the story, the shopkeepers and the goal may be left out, and nothing else" {
  expect read(with_line(2, "")).story is none
  expect read(with_line(5, "")).puzzle.shopkeepers.is_empty()
  expect read(with_line(6, "")).puzzle.is_draft()
  expect read(with_line(1, "")) fails :missing(:title)
  expect read(with_line(3, "")) fails :missing(:line)
  expect read(with_line(4, "")) fails :missing(:passengers)
  expect read("") fails :missing(:title)
}

test "people keep the order that they're given in" {
  puzzle = read("title: x\nline: 20 to 21\npassengers: priya spike\nshopkeepers: dot colin").puzzle
  expect puzzle.passengers == [:priya, :spike] and puzzle.shopkeepers == [:dot, :colin]
}

test "a title and a story may have printable characters of any kind, up to their limits" {
  title = each("#1: <Tom> & \"Co\"", "é".repeat(40), "🚋".repeat(40), "👩\u{200d}🚀  a\u{a0}b")
  expect read(with_line(1, "title: {title}")).title == title
  expect read(with_line(2, "story: {"雨".repeat(120)}")).story == "雨".repeat(120)
}

test "any shop can be wanted, at any of six lots" {
  sign = Sign { family: each(Family.all), trade: each(Trade.all) }
  expect read(with_line(6, "wanted: {"empty, ".repeat(5)}{names.shop(sign)}")).puzzle.goal
    == [none, none, none, none, none, sign]
}

test "a fault is reported with its line and its word" {
  (number, text, word) = each(
    (1, "Mind the Gap", "Mind the Gap"),
    (2, "par: 6", "par"),
    (2, "Title: Again", "Title"),
    (2, "story:  \t", "story"),
    (1, "title: {"é".repeat(41)}", "title"),
    (2, "story: {"x".repeat(121)}", "story"),
    (1, "title: Mind\tthe Gap", "Mind\tthe"),
    (1, "title: Mind the G\u{ffff}p", "G\u{ffff}p"),
    (2, "story: a \u{1b}[2J b", "\u{1b}[2J"),
    (2, "story: a\u{202e}b", "a\u{202e}b"),
    (3, "line: 14-23", "14-23"),
    (3, "line: 14 until 23", "until"),
    (3, "line: 10 to 23", "10"),
    (3, "line: 14 to 24", "24"),
    (3, "line: 14th to 23", "14th"),
    (3, "line: 14 to 99999999999999999999", "99999999999999999999"),
    (3, "line: 14 to 20", "20"),
    (3, "line: 23 to 14", "23"),
    (4, "passengers: beau Bob", "Bob"),
    (4, "passengers: beau2", "beau2"),
    (4, "passengers: beau dot BEAU", "BEAU"),
    (4, "passengers: beau giles", "giles"),
    (5, "shopkeepers: quill dot", "dot"),
    (5, "shopkeepers: quill quill", "quill"),
    (5, "shopkeepers: odo", "odo"),
    (6, "wanted:", "wanted"),
    (6, "wanted: tourist bakery", "bakery"),
    (6, "wanted: wizard barber", "wizard barber"),
    (6, "wanted: plague", "plague"),
    (6, "wanted: plague doctor", "plague doctor"),
    (6, "wanted: empty", "empty"),
    (6, "wanted: empty, dandy barber, Empty", "Empty"),
    (6, "wanted: dandy barber, empty", "empty"),
    (6, "wanted: dandy barber,", ","),
    (6, "wanted: dandy barber,, punk oracle", ","),
    (6, "wanted: {"dandy barber, ".repeat(6)}punk oracle", "punk oracle"),
  )
  expect read(with_line(number, text)) fails :at(line, blamed, _)
    and (line, blamed) == (number, word)
}

test "a fault's line counts comments and blank lines, and is the later of two that clash" {
  expect read("# x\n\ntitle: x\nshopkeepers: dot\nline: 21 to 21\npassengers: dot") fails :at(
    6,
    "dot",
    _,
  )
  expect read(with_line(3, "line: 14 to 22")) fails :at(4, "bolt", _)
}

test "bytes that aren't UTF-8 are a fault, except in a comment" {
  latin: List<u8> = [0xe9, '\n']
  expect read(concat(["# caf", latin, sample])) == read(sample)
  expect read(concat(["title: caf", latin, with_line(1, "")])) fails :at(1, _, _)
}

test "no bytes cause a panic, wherever they are" (bytes: List<u8>, at: u8) {
  _ = read(bytes) catch _ {}
  _ = read(concat([sample.bytes.first_items(at), bytes, sample.bytes.last_items(at)])) catch _ {}
}

test "a file is written as a player would write it, without the fields that it lacks" {
  expect write(read(sample)) == sample
  expect write(read("passengers: Dot\ntitle: x\nline: 21 to 21"))
    == "title: x\nline: 21 to 21\npassengers: dot\n"
}

test "a book puzzle that's written out reads back as the same page, par and all" {
  level = book.levels[each(0..book.levels.size)]
  copied = Session.of_page(read(write(level.page)), [])
  expect copied.page == level.page and copied.par == level.par
}

test "a book puzzle in a file plays the same, but for its number" (puzzle: u8, choices: List<u8>) {
  original = wander(puzzle, choices)
  copied = Session.of_page(read(write(original.page)), original.naps.map(notation.write))
  expect words.position(copied) == words.position(original).cut_text(". ").1
}
