// Why the search may give up on a position, however many naps it has left.
part of solver

spec fn keep_shops(game: Game, keepers: [Person]) -> Bool {
  keepers.all_distinct(keeper => keeper)
    and every keeper in keepers { rules.keeps_shop(game.founders, keeper, present) }
}

spec fn is_in_dynasty(elder: Person, person: Person) -> Bool {
  person == elder or rules.descends(elder, person)
}

spec fn shops_wanted(goal: [Sign?]) -> Int { goal.count(lot => lot is not none) }

// The places in the street where a shop is wanted.
spec fn shop_lots(goal: [Sign?]) -> [Int] {
  claim result.size == shops_wanted(goal)
  claim every at, lot in goal {
    if lot is not none { result.has(at) }
  }

  decreases goal.size

  if goal.size == 0 { return [] }
  last = goal.size - 1
  if goal[last] is none { shop_lots(goal[..last]) } else { shop_lots(goal[..last]) + [last] }
}

proof fn a_win_has_a_lot_for_each_keeper(game: Game, keepers: [Person]) {
  require street.is_won(game) returns _ and street.is_won(game) and keep_shops(game, keepers)
  claim keepers.size <= shops_wanted(game.puzzle.goal)

  // Each has a different lot, and no shop is open where none is wanted.
  lots = street.lots(game, present)
  pigeonhole(keepers, keeper => lots.find(:open(keeper)) else 0, shop_lots(game.puzzle.goal))
}

// A nap closes no shop today but that of the pillow or one heir of theirs, and none at all if it
// begins in the future.
proof fn a_nap_closes_one_shop(game: Game, nap: Nap, next: Game, keeper: Person) {
  require game.refusal(nap) is none and rules.keeps_shop(game.founders, keeper, present)
  require next.founders == game.founders + [Founder { person: nap.pillow, settled: next.here }]
  claim if is_in_dynasty(nap.pillow, keeper) {
    game.here <= present
      and keeper.born == present
      and keeper.generation == nap.pillow.generation + present - game.here
      and not is_pinned(game, keeper)
  } else {
    rules.keeps_shop(next.founders, keeper, present)
  }

  no_heir_has_been_moved(game, nap)
}

proof fn no_heir_has_been_moved(game: Game, nap: Nap) {
  require game.refusal(nap) is none
  claim every founder in game.founders { not is_in_dynasty(nap.pillow, founder.person) }
}

// A player in the future counts as one shop, which the pillow on the way back will open.
proof fn shops_never_get_fewer(game: Game, route: [Nap], keepers: [Person]) {
  require wins(game, route) and keep_shops(game, keepers)
  claim keepers.size + Int(game.here > present) <= shops_wanted(game.puzzle.goal)
  decreases route.size

  if route.size == 0 {
    a_win_has_a_lot_for_each_keeper(game, keepers)
  } else {
    pillow = route[0].pillow
    next = game.after(route[0])
    prove every keeper in keepers {
      if is_in_dynasty(pillow, keeper) {
        game.here <= present
          and keeper.born == present
          and keeper.generation == pillow.generation + present - game.here
      } else {
        rules.keeps_shop(next.founders, keeper, present)
      }
    } by {
      a_nap_closes_one_shop(game, route[0], next, keeper)
    }

    closed = keepers.find_where(keeper => is_in_dynasty(pillow, keeper))
    others = if closed is some(at) { keepers.without(at) } else { keepers }
    if closed is some(at) { distinct_without(keepers, at, keeper => keeper) }
    prove every keeper in others { not is_in_dynasty(pillow, keeper) }

    if next.here <= present {
      street.the_last_pillow_has_one_line(game, next, pillow)
      heir = street.heir_today(pillow, next.here)
      shops_never_get_fewer(next, route[1..], others + [heir])
    } else {
      shops_never_get_fewer(next, route[1..], others)
    }
  }
}

proof fn pinned_shops_stay(game: Game, route: [Nap], keeper: Person) {
  require wins(game, route)
  require rules.keeps_shop(game.founders, keeper, present) and is_pinned(game, keeper)
  claim game.puzzle.goal.has(keeper.sign())
  decreases route.size

  if route.size == 0 {
    a_win_has_the_wanted_signs(game, keeper.sign())
  } else {
    next = game.after(route[0])

    // Only the pillow's dynasty loses a shop, and nobody in it is pinned.
    a_nap_closes_one_shop(game, route[0], next, keeper)
    pinned_shops_stay(next, route[1..], keeper)
  }
}

proof fn ended_lines_stay(game: Game, route: [Nap], founder: Founder) {
  require wins(game, route)
  require game.founders.has(founder) and is_last_of_line(game, founder)
  claim not needs_nap(game, founder.person.family)
  decreases route.size

  if route.size == 0 {
    prove every sign: Sign { is_lit(game, sign) == game.puzzle.goal.has(sign) } by {
      a_win_has_the_wanted_signs(game, sign)
    }
  } else {
    next = game.after(route[0])
    moved = Founder { person: route[0].pillow, settled: next.here }

    // The founder has no heir to sleep on, and their ancestors are forbidden.
    prove moved.person.family != founder.person.family
    other_families_are_untouched(game, next, moved, founder.person.family)
    ended_lines_stay(next, route[1..], founder)
  }
}
