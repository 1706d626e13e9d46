import /src/book
import /src/cast { Family, Person, Trade }
import /src/notation
import /src/solver

// Each piece of text that follows an `opening`, up to the next `closing`.
fn between(svg: Str, opening: Str, closing: Str) -> List<Text> {
  svg.split_text(opening).list()[1..].map(part => copy part.cut_text(closing).0)
}

fn panel_in(svg: Str, century: Century) -> Text {
  between(svg, "<svg id='century{century}'", "</svg>")[0]
}

// The titles of the signs in one century's panel, from No. 1.
fn signs_in(svg: Str, century: Century) -> List<Text> {
  between(panel_in(svg, century), "<title>", "</title>")
}

fn riders_in(svg: Str, century: Century) -> List<Text> {
  between(panel_in(svg, century), "class='rider'", "</text>")
    .map(tag => copy tag.cut('>').1 else "")
}

test "each century's panel has that century's signs" {
  svg = draw(Session(2, ["in:colin", "out:mabel", "out:colin2"]))
  expect signs_in(svg, 19) == ["commuter launderette"]
  expect signs_in(svg, 20) == ["closed", "governess tea room"]
  expect signs_in(svg, 21) == ["commuter bathhouse", "governess oracle"]
  expect svg.count("<svg id='century") == 3
}

test "a sign that you've rewritten is left crossed out" {
  expect signs_in(draw(Session(4, [])), 19) == ["pirate music hall"]
  expect signs_in(draw(Session(4, ["in:dot", "out:grace2"])), 19)
    == ["once pirate music hall", "tourist bookie"]
}

test "every shop can be lettered, and its name fits its board" {
  keeper = Person { family: each(Family.all), generation: each(0..Trade.all.size), born: 21 }
  sign = keeper.sign()
  lettering = between(shopfront.lights(:open(keeper), none, 21, 0).text(), "aria-label='", "'")
  expect lettering == [sign.family.kind, sign.trade.label]
  expect neon.text_width(sign.family.kind, 12) < 190.0
    and neon.text_width(sign.trade.label, 18) < 190.0
}

test "every empty shop has a boast that fits its board" {
  drawn = shopfront.lights(:to_let, none, each(11..=23), each(0..6))
  expect between(drawn.text(), "aria-label='", "'") is ["to let", boast]
    and neon.text_width(boast, 11) < 190.0
}

test "every puzzle has a panel for each century of its line" {
  played = Session(each(1..=book.pages.size), [])
  svg = draw(played)
  for century in played.page.puzzle.first..=played.page.puzzle.last {
    expect signs_in(svg, century) == street.lots(played.game, century).map(names.lot)
  }
}

test "whatever the picture refers to is defined in it, once" {
  svg = draw(Session(9, ["in:priya", "in:pip3"]))
  for (before, after) in [("href='#", "'"), ("url(#", ")")] {
    for id in Set.of(between(svg, before, after)) { expect svg.count(" id='{id}'") == 1 }
  }
}

test "each tram carries its century's shoulders, and one carries you" {
  svg = draw(Session(2, ["in:colin", "out:mabel"]))
  expect riders_in(svg, 19).is_empty()
  expect riders_in(svg, 20) == ["YOU", "Spike", "Colin II"]
  expect riders_in(svg, 21) == ["Colin III", "Mabel II"]
}

test "the goal is ticked off, and a shop too many is marked" {
  svg = draw(Session(2, ["in:colin", "out:mabel", "out:spike"]))
  expect between(svg, "<desc>", "</desc>")
    == ["commuter bathhouse: no", "governess oracle: yes", "nothing open: no"]
  expect svg.contains("3 naps so far")
  expect draw(Session(1, ["in:dot", "out:beau"])).contains("home in 2 naps")
}

test "after each puzzle's solution, every century's signs are the ones that the rules give" {
  number = each(1..=book.pages.size)
  unplayed = Session(number, [])
  route = solver.fewest_naps(unplayed.game, unplayed.page.par) else panic("it has a solution")
  played = Session(number, route.map(notation.write))
  svg = draw(played)
  for century in played.page.puzzle.first..=played.page.puzzle.last {
    expected = street.lots(played.game, century).filter_map(lot => match lot {
      :open(keeper) => some(names.shop(keeper.sign()))
      :back_soon(_) => some("closed")
      :to_let => none
    })

    expect signs_in(svg, century).filter(title => not title.starts_with("once ")) == expected
  }
}
