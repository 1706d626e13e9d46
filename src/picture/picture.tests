import /src/book
import /src/cast { Family, Person, Sign, Trade }
import /src/helpers { draft, in_book, nap_on, wander, wander_from }
import /src/notation
import /src/pages { Page }
import /src/rules { Game, Puzzle }
import /src/solver
import ./reading { Kind, Mark, marks_in }

fn titled(title: Str) -> Session { Session.of_page(Page { ..book.levels[0].page, title }, []) }

// Each piece of text that follows an `opening`, up to the next `closing`.
fn between(svg: Str, opening: Str, closing: Str) -> List<Text> {
  svg.split_text(opening).list()[1..].map(part => copy part.cut_text(closing).0)
}

fn riders_in(svg: Str, century: Century) -> List<Text> {
  drawn = between(svg, "<svg id='century{century}'", "</svg>")[0]
  between(drawn, "class='rider'", "</text>").map(tag => copy tag.cut('>').1 else "")
}

// One century's part of the picture. `doors` has the house numbers.
data Panel { top: F64, stop: Mark, doors: List<Mark>, signs: List<Mark> }

// Finds a century by the sign at its stop, and its houses by the numbers on their doors.
fn find_panel(marks: [Mark], century: Century) -> Panel {
  [stop] = marks.filter(mark => mark.words == names.ordinal(century).upper_ascii())
    else panic("each century has one stop")
  doors = marks.filter(
    mark => mark.kind == :print
      and mark.words.to_int() is not none
      and mark.y <= stop.y < mark.y + F64(panel_height)
  )
  top = doors[0].y
  signs = marks.filter(mark => mark.kind == :title and top <= mark.y < top + F64(panel_height))
  Panel { top, stop, doors, signs }
}

// The titles of one century's signs, from No. 1.
fn signs_in(marks: [Mark], century: Century) -> List<Text> {
  find_panel(marks, century).signs.map(sign => sign.words)
}

// Whether the mark is on the house with this door, between two heights.
fn is_on_house(mark: Mark, door: Mark, top: F64, height: Int) -> Bool {
  door.x <= mark.x < door.x + F64(shopfront.width) and top <= mark.y < top + F64(height)
}

fn writing_at(door: Mark, marks: [Mark], top: F64, height: Int) -> List<(Kind, Text)> {
  marks
    .filter(mark => mark.kind != :print and is_on_house(mark, door, top, height))
    .map(mark => (mark.kind, mark.words))
}

fn lettering(kind: Kind, sign: Sign) -> List<(Kind, Text)> {
  [(kind, sign.family.kind.upper_ascii()), (kind, sign.trade.label.upper_ascii())]
}

fn expect_house(written: [(Kind, Text)], lot: Lot, before: Sign?) {
  var expected: List<(Kind, Text)> = match lot {
    :open(keeper) => [(Kind.title, names.shop(keeper.sign()))] + lettering(:lit, keeper.sign())
    :back_soon(keeper) => [(Kind.title, copy "closed")]
      + lettering(:unlit, keeper.sign())
      + [(:lit, "BACK IN 5 MINUTES")]
    :to_let => [(:unlit, "TO LET"), (:unlit, written[1].1)]  // Any boast will do.
  }

  if before is some(sign) and before != lot.sign() {
    expected += [(:title, "once {names.shop(sign)}"), (:unlit, names.shop(sign).upper_ascii())]
  }

  expect written == expected
}

fn expect_goal(written: [(Kind, Text)], wanted: Sign?, found: Sign?) {
  if written.is_empty() {
    expect wanted is none and found is none
    return
  }

  expect written[0]
    == (:desc, "{names.wanted(wanted)}: {if wanted == found { "yes" } else { "no" }}")
  expect written[1..]
    == if wanted is some(sign) {
      lettering(:unlit, sign)
    } else {
      [(:unlit, "NOTHING"), (:unlit, "OPEN")]
    }
}

// Each passenger is named, with a z for each century of sleep. The player has two, and sits first.
fn expect_tram(marks: [Mark], game: Game, century: Century) {
  var expected: List<Text> = if century == game.here { ["Z", "Z", "YOU"] } else { [] }
  for person in game.passengers(century) {
    expected += List.filled(person.cloth().softness, copy "Z") + [names.person(person)]
  }

  expect marks.map(mark => mark.words) == expected
}

// Compares what's drawn at each house and on each tram with the rules.
fn expect_true_to_the_rules(played: Session) {
  svg = draw(played)
  marks = marks_in(svg)
  (width, height) = reading.extent(svg)
  puzzle = played.page.puzzle
  var bottom = 0.0
  for century in puzzle.first..=puzzle.last {
    Panel { top, stop, doors, signs } = find_panel(marks, century)
    expect svg.contains("<svg id='century{century}' y='{top}'")
    expect signs.all(sign => doors.any(door => is_on_house(sign, door, top, shopfront.ground)))

    lots = street.lots(played.game, century)
    untouched = street.lots(played.start(), century)
    expect doors.size >= max(lots.size, max(untouched.size, puzzle.goal.size))

    expect top >= bottom
    bottom = top + F64(panel_height)

    on_road = marks.filter(mark => top + F64(shopfront.ground) <= mark.y < bottom)
    expect_tram(on_road, played.game, century)

    var right = stop.x
    for at, door in doors {
      expect door.words == "{at + 1}" and door.x >= right and door.y == top
      right = door.x + F64(shopfront.width)

      lot = if at < lots.size { lots[at] } else { :to_let }
      expect_house(
        writing_at(door, marks, top, shopfront.ground),
        lot,
        street.sign_at(untouched, at),
      )
      if century == present and not puzzle.is_draft() {
        written = writing_at(door, marks, bottom, banners.goal_height)
        expect_goal(written, street.wanted_at(puzzle.goal, at), lot.sign())
      }
    }

    if century == present and not puzzle.is_draft() { bottom += F64(banners.goal_height) }
    expect right <= width and bottom <= height
  }
}

test "each century's panel has that century's signs" {
  svg = draw(Session(2, ["in:colin", "out:mabel", "out:colin2"]))
  marks = marks_in(svg)
  expect signs_in(marks, 19) == ["commuter launderette"]
  expect signs_in(marks, 20) == ["closed", "governess tea room"]
  expect signs_in(marks, 21) == ["commuter bathhouse", "governess oracle"]
  expect svg.count("<svg id='century") == 3
}

test "a sign that you've rewritten is left crossed out" {
  expect signs_in(marks_in(draw(Session(4, []))), 19) == ["pirate music hall"]
  expect signs_in(marks_in(draw(Session(4, ["in:dot", "out:grace2"]))), 19)
    == ["once pirate music hall", "tourist bookie"]
}

test "every shop can be lettered, and its name fits its board" {
  keeper = Person { family: each(Family.all), generation: each(0..Trade.all.size), born: 21 }
  sign = keeper.sign()
  lettering = between(shopfront.lights(:open(keeper), none, 21, 0).text(), "aria-label='", "'")
  expect lettering == [sign.family.kind, sign.trade.label]
  expect neon.text_width(sign.family.kind, 12) < 190.0
    and neon.text_width(sign.trade.label, 18) < 190.0
}

test "every empty shop has a boast that fits its board" {
  drawn = shopfront.lights(:to_let, none, each(11..=23), each(0..6))
  expect between(drawn.text(), "aria-label='", "'") is ["to let", boast]
    and neon.text_width(boast, 11) < 190.0
}

test "every puzzle has a panel for each century of its line" {
  played = Session(each(1..=book.levels.size), [])
  marks = marks_in(draw(played))
  for century in played.page.puzzle.first..=played.page.puzzle.last {
    expect signs_in(marks, century) == street.lots(played.game, century).map(names.lot)
  }
}

test "whatever the picture refers to is defined in it, once" {
  svg = draw(Session(9, ["in:priya", "in:pip3"]))
  for (before, after) in [("href='#", "'"), ("url(#", ")")] {
    for id in Set.of(between(svg, before, after)) { expect svg.count(" id='{id}'") == 1 }
  }
}

test "each tram carries its century's shoulders, and one carries you" {
  svg = draw(Session(2, ["in:colin", "out:mabel"]))
  expect riders_in(svg, 19).is_empty()
  expect riders_in(svg, 20) == ["YOU", "Spike", "Colin II"]
  expect riders_in(svg, 21) == ["Colin III", "Mabel II"]
}

test "the goal is ticked off, and a shop too many is marked" {
  svg = draw(Session(2, ["in:colin", "out:mabel", "out:spike"]))
  expect between(svg, "<desc>", "</desc>")
    == ["commuter bathhouse: no", "governess oracle: yes", "nothing open: no"]
  expect svg.contains("3 naps so far")
  expect draw(Session(1, ["in:dot", "out:beau"])).contains("home in 2 naps")
}

test "after each puzzle's solution, every century's signs are the ones that the rules give" {
  number = each(1..=book.levels.size)
  unplayed = Session(number, [])
  route = solver.fewest_naps(unplayed.game, 12) else panic("it has a solution")
  expect_true_to_the_rules(Session(number, route.map(notation.write)))
}

test "after any naps, each sign is drawn at its own house number" (puzzle: u8, choices: List<u8>) {
  expect_true_to_the_rules(wander(puzzle, choices))
}

test "a street that outgrows the usual five houses is drawn to its end" {
  naps = """
    in:colin out:quill6 in:dot in:beau in:pip in:giles out:odo out:pip3 out:beau4 in:dot2 in:grace
    out:giles4 out:grace4 in:giles5 out:odo3 out:giles7 out:colin3 in:grace7 in:odo5 out:pip5
    """
  played = in_book(8, naps)
  expect street.lots(played.game, 22).size > 7
  expect_true_to_the_rules(played)
}

test "a draft's picture has no par, no goal and no win" {
  unplayed = Session.of_page(draft, [])
  expect draw(unplayed).contains("aria-label='Trying Things Out   0 naps so far'")

  played = nap_on(unplayed, each([], ["in:colin", "out:mabel", "out:colin2"]))
  svg = draw(played)
  expect not svg.contains("wanted") and not svg.contains("<desc>") and not svg.contains("home in")
  expect_true_to_the_rules(played)
}

test "the longest title in neon is drawn whole, and fits the narrowest picture" {
  title = "W".repeat(40)
  svg = draw(titled(title))
  expect marks_in(svg).any(mark => mark.words == "{title}   0 NAPS SO FAR   PAR 2")
  expect neon.text_width("{title}   999 naps so far   par 12", 18) < reading.extent(svg).0
}

test "any other title is drawn whole in plain lettering, and fits" {
  (title, written) = each(
    ("Crowns & Crusts, <Part 2>", "Crowns &amp; Crusts, &lt;Part 2&gt;"),
    ("</svg>]]><!--", "&lt;/svg&gt;]]&gt;&lt;!--"),
    ("Café  Noir", "Café  Noir"),
    ("雨".repeat(40), "雨".repeat(40)),
    ("🚋".repeat(40), "🚋".repeat(40)),
  )
  played = titled(title)
  svg = draw(played)
  printed = marks_in(svg).filter(mark => mark.kind == :print).map(mark => mark.words)
  expect printed[..2] == [written, "0 naps so far   par 2"]
  expect between(svg, "textLength='", "'")[0].to_float() is some(length)
    and 0.0 < length < reading.extent(svg).0
  expect_true_to_the_rules(played)
}

test "with everyone in the cast, each sign and each seat is in the picture" (choices: List<u8>) {
  split = each(1, 8, 15)
  puzzle = Puzzle {
    first: 11,
    last: 23,
    passengers: Family.all.last_items(split),
    shopkeepers: Family.all.first_items(Family.all.size - split),
  }

  played = wander_from(Session.of_page(Page { ..draft, puzzle }, []), choices)
  expect_true_to_the_rules(played)
  svg = draw(played)
  width = reading.extent(svg).0
  expect marks_in(svg).all(mark => mark.x < width - 60.0 or mark.kind != :print)
}
