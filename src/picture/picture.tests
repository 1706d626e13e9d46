import /src/book
import /src/cast { Family, Sign, Trade }

// The titles of the signs in one century's panel, from No. 1.
fn signs_in(svg: Str, century: Century) -> List<Text> {
  (_, some(rest)) = svg.cut_text("<svg id='century{century}'") else panic("no such panel")
  (inside, _) = rest.cut_text("</svg>")
  inside.split_text("<title>").list()[1..].map(part => copy part.cut_text("</title>").0)
}

test "each century's panel has that century's signs" {
  svg = draw(Session(2, ["in:colin", "out:mabel", "out:colin2"]))
  expect signs_in(svg, 19) == ["commuter launderette"]
  expect signs_in(svg, 20) == ["closed", "governess tea room"]
  expect signs_in(svg, 21) == ["commuter bathhouse", "governess oracle"]
  expect svg.count("<svg id='century") == 3
}

test "a sign that you've rewritten is left crossed out" {
  expect signs_in(draw(Session(4, [])), 19) == ["pirate music hall"]
  expect signs_in(draw(Session(4, ["in:dot", "out:grace2"])), 19)
    == ["once pirate music hall", "tourist bookie"]
}

test "every shop can be lettered, and its name fits its board" {
  keeper = each(Family.all).first_member()
  trade = each(Trade.all)
  sign = Sign { family: keeper.family, trade }
  expect shopfront.lights(:open(keeper), sign).text().contains("aria-label='{sign.family.kind}'")
  expect neon.text_width(sign.family.kind, 12) < 190.0 and neon.text_width(trade.label, 18) < 190.0
}

test "every puzzle has a panel for each century of its line" {
  played = Session(each(1..=book.pages.size), [])
  svg = draw(played)
  for century in played.page.puzzle.first..=played.page.puzzle.last {
    expect signs_in(svg, century) == street.lots(played.game, century).map(names.lot)
  }
}

test "whatever the picture refers to is defined in it, once" {
  svg = draw(Session(9, ["in:priya", "in:pip3"]))
  for (before, after) in [("href='#", "'"), ("url(#", ")")] {
    ids = svg.split_text(before).list()[1..].map(part => copy part.cut_text(after).0)
    for id in Set.of(ids) { expect svg.count(" id='{id}'") == 1 }
  }
}
