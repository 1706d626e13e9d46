// A slow model of history, written from SPEC.md's words, and the game compared with it.
//
// The model lives through the centuries one by one, and knows people by their whole ancestry. To
// judge a nap, it takes it, lives history again, and looks for everyone who had been moved.
import random
import ./cast { Family, Person, Sign, Trade }
import ./rules { Direction, Game, Nap, Puzzle }
import ./street

// `births` has the century of each ancestor's birth, and then this person's own.
data Life { family: Family, trade: Trade, births: List<Int> }
data Move { pillow: Life, woke_in: Int }
data Shop { keeper: Life, is_open: Bool }
data Era { born: List<Life>, aboard: List<Life>, shops: List<Shop?> }

fn first_life(family: Family) -> Life {
  Life { family, trade: family.trade, births: [family.century] }
}

fn child(parent: Life, century: Int) -> Life {
  trade = if parent.trade == :dentist { Trade.smithy } else { Trade.all[Int(parent.trade) + 1] }
  Life { family: parent.family, trade, births: parent.births + [century] }
}

fn Life.person(self) -> Person {
  Person { family: @family, generation: @births.size - 1, born: @births[@births.size - 1] }
}

fn live(puzzle: Puzzle, moves: [Move]) -> Map<Int, Era> {
  var history = Map<Int, Era>(), shops = List<Shop?>()
  for century in puzzle.first..=puzzle.last {
    var born = puzzle.passengers.filter(family => family.century == century).map(first_life)
    for edit shop in shops {
      if shop is some(before) and before.is_open {
        heir = child(before.keeper, century)
        born.push(heir)
        shop = Shop { keeper: heir, is_open: not moves.any(move => move.pillow == heir) }
      } else {
        shop = none
      }
    }

    locals = puzzle.shopkeepers.filter(family => family.century == century).map(first_life)
    for keeper in locals + moves.filter(move => move.woke_in == century).map(move => move.pillow) {
      if shops.all(shop => shop is not none) { shops.push(none) }
      at = shops.find_where(shop => shop is none) else panic("a lot was just added")
      shops[at] = Shop { keeper, is_open: true }
    }

    aboard = born.filter(life => not moves.any(move => move.pillow == life))
    history[century] = Era { born, aboard, shops }
  }

  history
}

fn was_born(history: Map<Int, Era>, life: Life) -> Bool {
  history.any((_, era) => era.born.has(life))
}

fn wakes_in(puzzle: Puzzle, start: Int, pillow: Life, direction: Direction) -> Int {
  cloth = if pillow.births.size == 1 { pillow.family.cloth } else { pillow.trade.cloth }
  var century = start
  for _ in 0..cloth.softness {
    if direction == :inbound and century > puzzle.first { century -= 1 }
    if direction == :outbound and century < puzzle.last { century += 1 }
  }

  century
}

fn lot_of(shop: Shop?) -> street.Lot {
  some(taken) = shop else return :to_let
  if taken.is_open { :open(taken.keeper.person()) } else { :back_soon(taken.keeper.person()) }
}

fn expect_same_history(game: Game, history: Map<Int, Era>) {
  for century, era in history {
    aboard = game.passengers(century)
    expect aboard.size == era.aboard.size and era.aboard.all(life => aboard.has(life.person()))

    lots = street.lots(game, century)
    expect lots == era.shops.map(lot_of)
    for at, shop in era.shops {
      if shop is some(taken) and taken.is_open {
        expect lots[at].sign() == Sign { family: taken.keeper.family, trade: taken.keeper.trade }
      }
    }
  }
}

fn random_puzzle(edit rng: random.Rng) -> Puzzle {
  first = rng.between(11, 20)
  last = rng.between(21, 23)
  var families = Family.all.filter(family => first <= family.century <= last)
  rng.shuffle(edit families)
  shopkeepers = families.split_off(families.size - rng.below(3))
  Puzzle { first, last, passengers: families, shopkeepers }
}

// Judges every nap at each step of a random walk, and returns how many were forbidden.
fn walk(seed: Int, steps: Size) -> Int {
  var rng = random.new(seed)
  puzzle = random_puzzle(edit rng)
  var game = Game(puzzle), moves = List<Move>(), here = 21, forbidden = 0
  for _ in 0..steps {
    history = live(puzzle, moves)
    expect game.here == here
    expect_same_history(game, history)

    var allowed = List<(Nap, Move)>()
    era = history.get(here) else panic("naps end on the line")
    for pillow in era.aboard {
      for direction in Direction.all {
        nap = Nap { pillow: pillow.person(), direction }
        move = Move { pillow, woke_in: wakes_in(puzzle, here, pillow, direction) }
        if move.woke_in == here {
          expect game.refusal(nap) == :no_tram
          continue
        }

        changed = live(puzzle, moves + [move])
        erased = moves.map(each => each.pillow).filter(life => not was_born(changed, life))
        if erased.is_empty() {
          expect game.refusal(nap) is none
          expect was_born(changed, pillow)
          for century in puzzle.first..min(here, move.woke_in) {
            expect changed.get(century) == history.get(century)
          }

          allowed.push((nap, move))
        } else {
          expect game.refusal(nap) is some(:erases(victim))
            and erased.any(life => life.person() == victim)
          forbidden += 1
        }
      }
    }

    listed = game.allowed_naps()
    expect listed.size == allowed.size and allowed.all(((nap, _)) => listed.has(nap))

    (nap, move) = rng.choice(allowed) else break
    game.nap(nap)
    here = move.woke_in
    moves.push(move)
  }

  forbidden
}

test "the game agrees with the model on any walk" (seed: Int) { _ = walk(seed, 12) }

test "the game agrees with the model on long walks, which meet many paradoxes" {
  var forbidden = 0
  for seed in 0..60 { forbidden += walk(seed, 30) }
  expect forbidden > 200
}
