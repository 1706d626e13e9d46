// Finds the fewest naps that finish a puzzle. The game judges each nap and each win, and every
// shortcut here is proved to miss no finish.
part proofs/solver, proofs/dead_ends

import ./cast { Family, Person, Sign, longest_nap, present }
import ./rules { Founder, Game, Nap }
import ./street

// Whether the rules allow each of these naps in turn, and the game is then won.
pub spec fn wins(game: Game, route: [Nap]) -> Bool {
  decreases route.size

  nap = route.first() else return street.is_won(game) returns _ and street.is_won(game)
  game.refusal(nap) is none and game.after(nap) returns _ and wins(game.after(nap), route[1..])
}

pub spec fn can_win(game: Game, max_naps: Int) -> Bool {
  any route: List<Nap> { wins(game, route) and route.size <= max_naps }
}

// Up to about this many naps, a search costs little beside the next longer one. This only affects
// speed, and needn't change with `max_par`.
const short_search = 12

// Returns a shortest way to win, or none if there's none of at most `max_naps`.
pub fn fewest_naps(game: Game, max_naps: Size) -> List<Nap>? {
  claim if result is some(route) { wins(game, route) and route.size <= max_naps }
  claim every other: List<Nap> {
    if wins(game, other) and other.size <= max_naps {
      result is some(route) and route.size <= other.size
    }
  }

  for nap_count in 0..=max_naps {
    if search(game, nap_count) is some(route) { return route }

    // Ask once whether there's any finish within the limit, before trying each longer length.
    //
    // That pays when there's none and every route soon reaches a dead end, as in the book. Longer
    // searches then cost much the same, and this one stands in for up to hundreds of them. It saves
    // little when many families can still be moved, since each further nap may double the cost, and
    // the longest search outweighs the rest. And if there is a finish, it's all extra work.
    if nap_count == short_search and nap_count < max_naps and search(game, max_naps) is none {
      return none
    }
  }

  none
}

fn search(game: Game, max_naps: Size) -> List<Nap>? {
  claim if result is some(route) { wins(game, route) and route.size <= max_naps }
  claim if result is none {
    every other: List<Nap> {
      if wins(game, other) { other.size > max_naps }
    }
  }

  // Even the softest shoulders couldn't get you home in time.
  if (game.here - present).abs() > longest_nap * max_naps { return none }

  if (try naps_needed(game)) > max_naps { return none }

  if street.is_won(game) { return some([]) }
  if max_naps == 0 { return none }

  allowed = game.allowed_naps()
  for at, nap in allowed {
    invariant every other: List<Nap> {
      if wins(game, other) and other.size > 0 and allowed[..at].has(other[0]) {
        other.size > max_naps
      }
    }

    // allow(slow-guard): the rules judge each of the solver's naps, as they do the player's.
    if search((copy game).after(nap), max_naps - 1) is some(rest) { return [nap] + rest }
  }

  none
}

// A number of naps that no finish can beat, or none if the position is plainly a dead end.
fn naps_needed(game: Game) -> Size? {
  claim every route: List<Nap> {
    if wins(game, route) { result is some(needed) and needed <= route.size }
  }

  goal = game.puzzle.goal
  keepers = game.keepers(present)

  // A pillow who closes a shop today opens another, unless you both wake in the future. And then
  // one more will open when you come back.
  if keepers.size + Int(game.here > present) > goal.count(lot => lot is not none) {
    prove every route: List<Nap> { not wins(game, route) } by {
      if wins(game, route) { shops_never_get_fewer(game, route, keepers) }
    }

    return none
  }

  // An unwanted shop is there for good.
  if keepers.first_where(each => is_pinned(game, each) and not goal.has(each.sign()))
      is some(keeper) {
    prove every route: List<Nap> { not wins(game, route) } by {
      if wins(game, route) { pinned_shops_stay(game, route, keeper) }
    }

    return none
  }

  lit = keepers.map(keeper => keeper.sign())
  prove every sign: Sign { lit.has(sign) == is_lit(game, sign) }
  prove every family: Family { is_wrong(family, lit, goal) == needs_nap(game, family) }

  // A family needs another nap, and has nobody left to sleep on.
  if game.founders.first_where(
    each => is_last_of_line(game, each) and is_wrong(each.person.family, lit, goal)
  ) is some(founder) {
    prove every route: List<Nap> { not wins(game, route) } by {
      if wins(game, route) { ended_lines_stay(game, route, founder) }
    }

    return none
  }

  // A nap only changes the pillow's own family, so each that's wrong will take one.
  prove every route: List<Nap> {
    if wins(game, route) {
      Family.all.count(family => needs_nap(game, family)) <= route.size
    }
  } by {
    each_wrong_family_takes_a_nap(game, route)
  }

  Family.all.count(family => is_wrong(family, lit, goal))
}

// Whether this person or a descendant has been moved, so that they can't be moved or erased.
fn is_pinned(game: Game, person: Person) -> Bool {
  game.founders.any(
    founder => founder.person == person or rules.is_ancestor(person, founder.person)
  )
}

// Whether this is the family's youngest founder, and settled too late to have an heir on the line.
fn is_last_of_line(game: Game, founder: Founder) -> Bool {
  founder.settled >= game.puzzle.last
    and not game.founders.any(other => rules.is_ancestor(founder.person, other.person))
}

// Whether the family has a shop today that isn't wanted, or lacks one that is.
fn is_wrong(family: Family, lit: [Sign], goal: [Sign?]) -> Bool {
  claim result == any sign: Sign { sign.family == family and lit.has(sign) != goal.has(sign) }

  lit.any(sign => sign.family == family and not goal.has(sign))
    or goal.any(wanted => wanted is some(sign) and sign.family == family and not lit.has(sign))
}

// A way to win: take back all but the first `kept` naps, and then take `route`.
pub data Advice { kept: Size, route: List<Nap> }

// Whether the route wins within the limit once those naps are kept, and no shorter one would.
pub spec fn is_shortest_finish(advice: Advice, start: Game, naps: [Nap], max_naps: Int) -> Bool {
  advice.kept <= naps.size
    and advice.route.size <= max_naps
    and start.after_all(naps[..advice.kept]) returns _
    and wins(start.after_all(naps[..advice.kept]), advice.route)
    and not can_win(start.after_all(naps[..advice.kept]), advice.route.size - 1)
}

// Whether there's no finish within the limit, after these naps.
pub spec fn is_lost(start: Game, naps: [Nap], max_naps: Int) -> Bool {
  start.after_all(naps) returns _ and not can_win(start.after_all(naps), max_naps)
}

// Advises a player who began at `start` and took `naps`.
pub fn advise(start: Game, naps: [Nap], max_naps: Size) -> Advice? {
  claim if result is some(advice) { is_shortest_finish(advice, start, naps, max_naps) }

  // No more naps are taken back than have to be.
  claim if result is some(advice) {
    every kept in advice.kept + 1..=naps.size { is_lost(start, naps[..kept], max_naps) }
  }

  // There's advice unless no finish is in sight, however many naps are taken back.
  claim if result is none {
    every kept in 0..=naps.size { is_lost(start, naps[..kept], max_naps) }
  }

  for kept in reverse 0..naps.size + 1 {
    route = fewest_naps(start.after_all(naps[..kept]), max_naps) else continue
    return Advice { kept, route }
  }

  none
}
