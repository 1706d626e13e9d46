import ./helpers { doze }

fn new_game() -> Game {
  Game(Puzzle {
    first: 17,
    last: 22,
    passengers: [:colin, :dot, :priya, :grace, :beau, :mabel, :vega],
  })
}

fn Game.pillow(self, family: Family, generation: Size) -> Person {
  Person { family, generation, born: @here }
}

test "inbound trams sleep back and outbound ones forward, as far as the shoulder is soft" {
  var game = new_game()
  doze(edit game, :inbound, :dot)
  expect game.here == 18
  doze(edit game, :outbound, :beau)
  expect game.here == 21
  expect game.founders.map(founder => founder.settled) == [18, 21]
}

test "a nap ends at the terminus, and no tram goes beyond it" {
  var game = new_game()
  doze(edit game, :outbound, :priya)
  expect game.here == 22
  expect doze(edit game, :outbound, :vega) fails :no_tram
}

test "a pillow gets off for good, and has an heir on the tram in each later century" {
  var game = new_game()
  doze(edit game, :inbound, :colin)
  expect game.passengers(19) == [Family.mabel.first_member()]
  expect game.passengers(20) == [Person { family: :colin, generation: 1, born: 20 }]
  expect game.passengers(21).map(person => (person.family, person.generation))
    == [(:dot, 0), (:priya, 0), (:colin, 2)]
  expect doze(edit game, :outbound, :colin) fails :not_aboard
}

test "a shopkeeper's heirs ride the tram, but the shopkeeper doesn't" {
  game = Game(Puzzle { first: 19, last: 21, passengers: [], shopkeepers: [:mabel] })
  expect game.passengers(19).is_empty()
  expect game.passengers(21) == [Person { family: :mabel, generation: 2, born: 21 }]
}

test "someone in another century can't be slept on" {
  var game = new_game()
  expect game.nap(Nap {
    pillow: Family.beau.first_member(),
    direction: :outbound,
  }) fails :not_aboard
}

test "the ancestor of someone you've moved can't be moved" {
  var game = Game(Puzzle { first: 18, last: 22, passengers: [], shopkeepers: [:beau] })
  moved = game.pillow(:beau, 3)
  doze(edit game, :inbound, :beau, 3)
  expect game.here == 20
  expect doze(edit game, each(:inbound, :outbound), :beau, 2) fails :erases(_)
  expect game.refusal(Nap { pillow: game.pillow(:beau, 2), direction: :inbound }) == :erases(moved)
  expect game.here == 20 and game.founders.size == 2
}

test "descendants whom you haven't moved may be erased" {
  var game = Game(Puzzle { first: 18, last: 22, passengers: [:colin], shopkeepers: [:beau] })
  doomed = game.pillow(:beau, 3)
  doze(edit game, :inbound, :colin)
  doze(edit game, :outbound, :beau, 1)
  expect game.here == 22 and not game.is_aboard(doomed)
}
