import ./book
import ./cast { Sign }
import ./helpers { chosen_naps }
import ./notation
import ./rules { Puzzle }

fn new_game(take goal: List<Sign?>) -> Game {
  Game(Puzzle {
    first: 18,
    last: 22,
    passengers: [:colin, :dot, :beau, :mabel, :spike, :vega],
    goal,
  })
}

test "a game that's won needs no naps" { expect fewest_naps(new_game([none]), 5) == some([]) }

test "finds the way there and back, if it's allowed enough naps" {
  game =
    new_game([Sign { family: :dot, trade: :music_hall }, Sign { family: :beau, trade: :barber }])
  route = fewest_naps(game, 6) else panic("it has a solution")
  expect route.map(nap => (nap.direction, nap.pillow.family))
    == [(:inbound, :dot), (:outbound, :beau)]
  expect fewest_naps(game, 2) == route
  expect fewest_naps(game, 1) is none
}

test "finds nothing for a street that nobody can build" {
  expect fewest_naps(new_game([Sign { family: :astrid, trade: :launderette }]), 6) is none
}

// Every street that up to five naps can reach is set as a goal. A plain breadth-first walk says
// how many naps each one takes.
test "agrees with a breadth-first walk on every street that's near" {
  var games: List<Game> = [new_game([])]
  var seen = Set<List<Sign?>>()
  for nap_count in 0..=5 {
    for game in games.filter(game => game.here == present) {
      var goal = street.lots(game, present).map(lot => lot.sign())
      while goal.size > 0 and goal[goal.size - 1] is none { goal.truncate(goal.size - 1) }
      if goal.is_empty() { goal.push(none) }  // With no goal at all, it would be a draft.
      if seen.has(goal) { continue }
      seen.add(goal)

      var replayed = new_game(goal)
      route = fewest_naps(replayed, 5) else panic("the walk got here")
      expect route.size == nap_count
      for nap in route { replayed.nap(nap) }
      expect street.is_won(replayed)
    }

    games = games.flat_map(game => game.allowed_naps().map(nap => game.after(nap)))
  }

  expect seen.size > 20
}

test "advice wins after any naps, and takes back only a nap that loses" (choices: List<u8>) {
  start = new_game([
    Sign { family: :mabel, trade: :pawnshop },
    Sign { family: :colin, trade: :tea_room },
    Sign { family: :beau, trade: :barber },
  ])
  naps = chosen_naps(start, choices)
  advice = advise(start, naps, 6) else panic("it can be won from the start")
  expect street.is_won(start.after_all(naps[..advice.kept] + advice.route))
  if advice.kept < naps.size {
    expect fewest_naps(start.after_all(naps[..advice.kept + 1]), 6) is none
  }
}

// The fewest naps that win, found by trying everything.
fn distance(game: Game, max_naps: Size) -> Size? {
  if street.is_won(game) { return 0 }
  if max_naps == 0 { return none }

  1 + try game.allowed_naps().filter_map(nap => distance(game.after(nap), max_naps - 1)).min()
}

// Every way to take up to `max_naps` naps.
fn openings(game: Game, max_naps: Size) -> List<List<Nap>> {
  var found: List<List<Nap>> = [[]]
  if max_naps == 0 { return found }

  for nap in game.allowed_naps() {
    for rest in openings(game.after(nap), max_naps - 1) { found.push([nap] + rest) }
  }

  found
}

test "advice agrees with trying everything, with limits on both sides of par" {
  start = Game(book.levels[3].page.puzzle)
  max_naps = each(0..=5)
  for naps in openings(start, 4) {
    distances =
      List.filled_by(naps.size + 1, kept => distance(start.after_all(naps[..kept]), max_naps))
    advice = advise(start, naps, max_naps)
    expect (advice is none) == distances.all(naps_left => naps_left is none)

    some(Advice { kept, route }) = advice else continue
    expect distances[kept] == route.size
    expect street.is_won(start.after_all(naps[..kept] + route))
    expect distances[kept + 1..].all(naps_left => naps_left is none)
  }
}

// The finish is 6 naps away at the start, 7 after the first nap, and 6 again after the second.
test "advice keeps a detour that has come back within sight of the finish" {
  start = Game(Puzzle {
    first: 16,
    last: 23,
    passengers: [:bess, :dot, :priya, :vega, :bolt],
    shopkeepers: [:grace, :spike],
    goal: [
      Sign { family: :spike, trade: :launderette },
      Sign { family: :spike, trade: :tea_room },
      Sign { family: :grace, trade: :music_hall },
      Sign { family: :grace, trade: :barber },
    ],
  })

  var naps = List<Nap>()
  for word in ["in:dot", "out:grace2", "in:dot3"] {
    naps.push(notation.read(word, start.after_all(naps).here) else panic("it's a nap"))
  }

  expect fewest_naps(start.after_all(naps[..1]), 6) is none
  expect advise(start, naps, 6)?.kept == 2
}
