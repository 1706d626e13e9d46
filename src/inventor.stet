// Makes up puzzles. It takes naps at random, asks for the street that they leave, and keeps the
// puzzle only if the solver finds no shorter way there.
//
// Friends race on a seed, so any change to the order of the draws here gives them other puzzles.
import random { Rng }
import ./cast { Century, Family, Sign, present }
import ./names
import ./pages { Page }
import ./puzzle_file { max_lots }
import ./rules { Game, Nap, Puzzle }
import ./solver { can_win, wins }
import ./street

pub type Seed = Int where 0 <= it <= 999_999_999
pub type Par = Int where 4 <= it <= 10

// Whether the puzzle can be finished in this many naps and no fewer, and only by using an heir.
spec fn is_fair(puzzle: Puzzle, par: Int) -> Bool {
  Game(puzzle) returns _
    and can_win(Game(puzzle), par)
    and not can_win(Game(puzzle), par - 1)
    and every route: List<Nap> {
      if wins(Game(puzzle), route) and route.size <= par { uses_heir(route) }
    }
}

spec fn uses_heir(route: [Nap]) -> Bool {
  any nap in route { nap.pillow.generation > 0 }
}

pub fn invent(seed: Seed, par: Par) -> Page {
  claim is_fair(result.puzzle, par)

  var rng = random.stream(seed, par)
  loop {
    draft = random_draft(edit rng)
    goal = street_after_naps(edit rng, Game(draft), par) else continue
    puzzle = Puzzle { ..draft, goal }
    start = Game(puzzle)
    route = solver.fewest_naps(start, par) else panic("the naps that made the street finish it")
    if route.size < par or way_without_heirs(start, par) is not none { continue }

    return Page { title: random_title(edit rng), story: random_story(edit rng, goal), puzzle }
  }
}

// The cast is about the size of the book's, which keeps the trams readable and the solver quick.
fn random_draft(edit rng: Rng) -> Puzzle {
  first: Century = 11 + rng.below(7)
  last: Century = present + rng.below(3)
  on_line = Family.all.filter(family => first <= family.century <= last)

  // Without shopkeepers, a few naps can make too few different streets.
  shopkeepers = rng.sample(on_line.filter(family => family.century < present), 1 + rng.below(3))
  others = on_line.filter(family => not shopkeepers.has(family))
  passengers = rng.sample(others, 5 + rng.below(4)).sorted_by(family => Int(family))

  // allow(slow-guard): the cast is short.
  Puzzle { first, last, passengers, shopkeepers }
}

// Returns none unless the naps end at home, with a street that a file can ask for.
fn street_after_naps(edit rng: Rng, take game: Game, nap_count: Size) -> List<Sign?>? {
  for _ in 0..nap_count {
    allowed = game.allowed_naps()
    if allowed.is_empty() { return none }

    // allow(slow-guard): there are at most ten naps.
    game = game.after(allowed[rng.below(allowed.size)])
  }

  goal = street.as_goal(game)
  if game.here != present or goal.is_empty() or goal.size > max_lots { return none }

  goal
}

fn way_without_heirs(game: Game, max_naps: Size) -> List<Nap>? {
  claim if result is some(route) {
    wins(game, route) and route.size <= max_naps and not uses_heir(route)
  }

  claim if result is none {
    every route: List<Nap> {
      if wins(game, route) and route.size <= max_naps { uses_heir(route) }
    }
  }

  if street.is_won(game) { return some([]) }
  if max_naps == 0 { return none }

  allowed = game.allowed_naps()
  for at, nap in allowed {
    invariant every route: List<Nap> {
      if wins(game, route) and 0 < route.size <= max_naps and allowed[..at].has(route[0]) {
        route[0].pillow.generation > 0 or uses_heir(route[1..])
      }
    }

    if nap.pillow.generation > 0 { continue }

    // allow(slow-guard): the rules judge each of these naps, as they do the player's.
    if way_without_heirs((copy game).after(nap), max_naps - 1) is some(rest) { return [nap] + rest }
  }

  none
}

const title_starts: List<Text> = [
  "A Slight Case of",
  "An Excess of",
  "No Room for",
  "The Trouble with",
  "Last Call for",
  "Terribly Sorry about the",
  "All Change for",
  "A Season Ticket to",
]

const title_ends: List<Text> = [
  "Ancestors",
  "Drizzle",
  "Elbows",
  "Forty Winks",
  "Good Manners",
  "Grandchildren",
  "Neon",
  "Posterity",
  "Shoulders",
  "Snoring",
]

const reasons: List<Text> = [
  "The council has promised everyone",
  "Your aunt distinctly remembers",
  "You have arranged to meet someone outside",
  "The guidebook insists that there's",
  "It's still raining, and you left your umbrella in",
  "You dreamt, somewhere near the depot, of",
]

const remarks: List<Text> = [
  "It would be rude to argue.",
  "History will have to budge up.",
  "Nobody likes to make a fuss.",
  "Best to sleep on it.",
]

fn pick<T: Copy>(edit rng: Rng, choices: [T]) -> T { choices[rng.below(choices.size)] }

fn random_title(edit rng: Rng) -> Text {
  "{pick(edit rng, title_starts)} {pick(edit rng, title_ends)}"
}

fn random_story(edit rng: Rng, goal: [Sign?]) -> Text {
  shop = names.shop(pick(edit rng, goal.filter_map(lot => lot)))
  "{pick(edit rng, reasons)} {names.with_article(shop)}. {pick(edit rng, remarks)}"
}
