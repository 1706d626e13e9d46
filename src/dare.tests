import random
import ./cast { Sign }
import ./helpers { in_book, retyped, wander }
import ./notation

// Each open shop today, by its house number.
fn open_shops(played: Session) -> Map<Int, Sign> {
  var shops = Map<Int, Sign>()
  for at, lot in street.lots(played.game, present) {
    if lot is :open(keeper) { shops[at + 1] = keeper.sign() }
  }

  shops
}

// Sends the dare as text to a friend, who solves it. Returns false if it was refused.

fn send(mine: Session) -> Bool {
  shops = open_shops(mine)
  dared = make(mine) catch reason {
    match reason {
      :nothing_open => expect shops.is_empty()
      :too_long(number) => expect number > 6 and shops.has(number)
      :unplayable(:already_won) => expect shops == open_shops(retyped(mine, []))
      :unplayable(:no_finish) => expect mine.game.here != present or mine.naps.size > 12
    }

    return false
  }

  theirs = Session.of_page(puzzle_file.read(puzzle_file.write(dared)), [])
  expect theirs.game.allowed_naps() == mine.start().allowed_naps()
  for century in 11..=23 {
    expect theirs.game.passengers(century) == mine.start().passengers(century)
    expect street.lots(theirs.game, century) == street.lots(mine.start(), century)
  }

  route = solver.fewest_naps(theirs.game, 12) else panic("the dare can't be finished")
  expect open_shops(Session.of_page(theirs.page, route.map(notation.write))) == shops
  true
}

test "a friend begins where I began, and wins with the street that I made" {
  var rng = random.new(1), from_home = 0, from_afar = 0
  for _ in 0..400 {
    choices = List.filled_by(rng.below(8), _ => u8(rng.below(256)))
    mine = wander(u8(rng.below(9)), choices)
    if not send(mine) { continue }
    if mine.game.here == present { from_home += 1 } else { from_afar += 1 }
  }

  expect from_home >= 20 and from_afar >= 5
}

test "naps that end away from home make a dare only if others end at home with that street" {
  stranded = in_book(4, "in:grace5 out:beau out:dot")
  expect stranded.game.here == 22 and send(stranded)
  expect make(in_book(1, "in:dot")) fails :unplayable(:no_finish)
}

test "over 12 naps make a dare only if 12 would do" {
  twelve = "in:colin in:mabel in:beau out:quill2 out:beau2 out:mabel2 "
    + "in:colin4 out:quill5 in:beau5 out:spike out:dot in:bolt"
  too_hard = in_book(5, "{twelve} in:colin7")
  expect too_hard.game.here == present
  expect make(too_hard) fails :unplayable(:no_finish)

  roundabout = in_book(5, "{twelve} out:colin7 in:mabel3")
  expect open_shops(roundabout).has(6) and send(roundabout)
}
