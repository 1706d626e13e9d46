// Why the search may give up when more families are wrong than it has naps left.
part of solver

spec fn is_lit(game: Game, sign: Sign) -> Bool {
  any person: Person {
    rules.keeps_shop(game.founders, person, present) and person.sign() == sign
  }
}

spec fn needs_nap(game: Game, family: Family) -> Bool {
  any sign: Sign {
    sign.family == family and is_lit(game, sign) != game.puzzle.goal.has(sign)
  }
}

proof fn a_win_has_the_wanted_signs(game: Game, sign: Sign) {
  require street.is_won(game) returns _ and street.is_won(game)
  claim is_lit(game, sign) == game.puzzle.goal.has(sign)

  lots = street.lots(game, present)
  if game.puzzle.goal.find(sign) is some(at) { prove street.sign_at(lots, at) == sign }
}

proof fn other_families_are_untouched(game: Game, next: Game, moved: Founder, family: Family) {
  require next.founders == game.founders + [moved] and next.puzzle == game.puzzle
  require family != moved.person.family
  claim needs_nap(next, family) == needs_nap(game, family)
}

proof fn each_wrong_family_takes_a_nap(game: Game, route: [Nap]) {
  require wins(game, route)
  claim Family.all.count(family => needs_nap(game, family)) <= route.size
  decreases route.size

  if route.size == 0 {
    prove every sign: Sign { is_lit(game, sign) == game.puzzle.goal.has(sign) } by {
      a_win_has_the_wanted_signs(game, sign)
    }
  } else {
    next = game.after(route[0])
    moved = Founder { person: route[0].pillow, settled: next.here }
    each_wrong_family_takes_a_nap(next, route[1..])
    prove every family: Family {
      if family != moved.person.family { needs_nap(next, family) == needs_nap(game, family) }
    } by {
      other_families_are_untouched(game, next, moved, family)
    }

    only_one_family_changes(game, next, moved.person.family, Family.all)
    prove Family.all.count_of(moved.person.family) == 1 by { cases moved.person.family }
  }
}

proof fn only_one_family_changes(game: Game, next: Game, changed: Family, families: [Family]) {
  require every family: Family {
    if family != changed { needs_nap(next, family) == needs_nap(game, family) }
  }

  claim families.count(family => needs_nap(game, family))
    <= families.count(family => needs_nap(next, family)) + families.count_of(changed)

  if families.size > 0 {
    only_one_family_changes(game, next, changed, families[..families.size - 1])
  }
}
