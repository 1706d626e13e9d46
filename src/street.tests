import ./cast { Family }
import ./helpers { doze }
import ./rules { Puzzle }

fn keeper(family: Family, generation: Size, born: Century) -> Person {
  Person { family, generation, born }
}

// Colin is left in the 19th century, Mabel in the 20th, and Colin's heir in the present.

fn round_trip(take goal: List<Sign?>) -> Game {
  var game = Game(Puzzle { first: 19, last: 21, passengers: [:colin, :mabel], goal })
  doze(edit game, :inbound, :colin)
  doze(edit game, :outbound, :mabel)
  doze(edit game, :outbound, :colin, 1)
  game
}

const bathhouse = Sign { family: :colin, trade: :bathhouse }

const oracle = Sign { family: :mabel, trade: :oracle }

test "a shop is inherited, left with a note on the door, and let again a century later" {
  game = round_trip([])
  expect lots(game, 19) == [:open(keeper(:colin, 0, 21))]
  expect lots(game, 20) == [:back_soon(keeper(:colin, 1, 20)), :open(keeper(:mabel, 0, 19))]
  expect lots(game, 21) == [:open(keeper(:colin, 1, 20)), :open(keeper(:mabel, 1, 21))]
}

test "a win takes the right shops in the right order, and no others" {
  expect is_won(round_trip([bathhouse, oracle]))
  expect is_won(round_trip([bathhouse, oracle, none]))
  expect not is_won(round_trip([oracle, bathhouse]))
  expect not is_won(round_trip([bathhouse]))
  expect not is_won(round_trip([bathhouse, none, oracle]))
  expect not is_won(round_trip([bathhouse, oracle, oracle]))
}

test "the right street isn't a win until you're home" {
  goal: List<Sign?> = [Sign { family: :colin, trade: :tea_room }]
  var game = Game(Puzzle { first: 19, last: 21, passengers: [:colin], goal })
  doze(edit game, :inbound, :colin)
  expect lots(game, present).map(lot => lot.sign()) == goal
  expect not is_won(game)
}

test "a closed shop is an empty lot, and not the shop that's wanted" {
  closed = Sign { family: :beau, trade: :smithy }
  wants_closed_shop = each(false, true)
  var game = Game(Puzzle {
    first: 18,
    last: 21,
    passengers: [:spike],
    shopkeepers: [:beau],
    goal: [
      if wants_closed_shop { closed } else { none },
      Sign { family: :beau, trade: :ironmonger },
      Sign { family: :spike, trade: :ironmonger },
    ],
  })

  doze(edit game, :inbound, :beau, 3)
  doze(edit game, :outbound, :spike)
  expect lots(game, present)[0] == :back_soon(keeper(:beau, 3, 21))
  expect keeper(:beau, 3, 21).sign() == closed
  expect is_won(game) == not wants_closed_shop
}

test "a draft isn't won even by an empty street, though a puzzle may ask for one" {
  expect not is_won(Game(Puzzle { first: 21, last: 21, passengers: [:colin] }))
  expect is_won(Game(Puzzle { first: 21, last: 21, passengers: [:colin], goal: [none] }))
}

test "a street's goal runs from No. 1 to its last open shop" {
  expect as_goal(round_trip([])) == [bathhouse, oracle]

  var game = Game(Puzzle { first: 18, last: 22, passengers: [:vega], shopkeepers: [:beau, :mabel] })
  var last_closed = copy game
  doze(edit last_closed, :outbound, :mabel, 2)
  expect as_goal(last_closed) == [Sign { family: :beau, trade: :smithy }]

  doze(edit game, :outbound, :beau, 3)
  expect as_goal(game) == [none, Sign { family: :mabel, trade: :bookie }]
}

test "a street with no shops, or only closed ones, has no goal" {
  expect as_goal(Game(Puzzle { first: 21, last: 21, passengers: [:colin] })).is_empty()

  var game = Game(Puzzle { first: 18, last: 22, passengers: [:vega], shopkeepers: [:beau] })
  doze(edit game, :outbound, :beau, 3)
  expect as_goal(game).is_empty()
}
