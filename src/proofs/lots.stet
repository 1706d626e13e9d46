// Which lot each shop has. `street_in` gives every century's street from all of the founders, so
// that one century can be compared with the next.
part of street

spec fn street_in(founders: [Founder], first: Int, century: Int) -> [Lot] {
  decreases century - first + 1

  if century < first { return [] }
  heirs = street_in(founders, first, century - 1).map(lot => next_lot(lot, founders, century))
  with_newcomers(heirs, founders, century)
}

// The street before the century's newcomers arrive.
spec fn inheritance(founders: [Founder], first: Int, century: Int) -> [Lot] {
  street_in(founders, first, century - 1).map(lot => next_lot(lot, founders, century))
}

spec fn next_lot(lot: Lot, founders: [Founder], century: Int) -> Lot {
  :open(parent) = lot else return :to_let

  // A spec needs an answer where a Person couldn't hold the heir, though no game gets there.
  if parent.generation >= 1 << 56 or not (11 <= century <= 23) { return :to_let }

  heir = Person { family: parent.family, generation: parent.generation + 1, born: century }
  if is_at_home(founders, heir, century) { :open(heir) } else { :back_soon(heir) }
}

spec fn with_newcomers(street: [Lot], founders: [Founder], century: Int) -> [Lot] {
  founder = founders.last() else return street
  before = with_newcomers(street, founders[..founders.size - 1], century)
  if founder.settled == century { with_shop(before, founder.person) } else { before }
}

spec fn with_shop(street: [Lot], keeper: Person) -> [Lot] {
  at = street.find_where(lot => lot == :to_let) else return street + [:open(keeper)]
  street.with_item_at(at, :open(keeper))
}

spec fn events_until(founders: [Founder], last: Int) -> [Founder] {
  founders.filter(founder => min(founder.person.born, founder.settled) <= last)
}

proof fn later_events_are_idle(founders: [Founder], first: Int, last: Int, century: Int) {
  require century <= last
  claim street_in(events_until(founders, last), first, century)
    == street_in(founders, first, century)
  decreases century - first + 1

  if century >= first {
    later_events_are_idle(founders, first, last, century - 1)

    prove inheritance(events_until(founders, last), first, century)
      == inheritance(founders, first, century)
    later_founders_are_idle(inheritance(founders, first, century), founders, last, century)
  }
}

proof fn later_founders_are_idle(street: [Lot], founders: [Founder], last: Int, century: Int) {
  require century <= last
  claim with_newcomers(street, events_until(founders, last), century)
    == with_newcomers(street, founders, century)

  if founders.size > 0 {
    later_founders_are_idle(street, founders[..founders.size - 1], last, century)
  }
}

proof fn newcomers_fill_gaps(street: [Lot], founders: [Founder], century: Int) {
  spec filled = with_newcomers(street, founders, century)
  claim street.size <= filled.size
  claim every at, lot in filled {
    if at < street.size and street[at] != :to_let {
      lot == street[at]
    } else {
      lot == :to_let or went_to_newcomer(lot, founders, century)
    }
  }

  if founders.size > 0 {
    newcomers_fill_gaps(street, founders[..founders.size - 1], century)
  }
}

proof fn newcomers_choose_in_turn(street: [Lot], founders: [Founder], century: Int) {
  require rules.elders_first(founders)
  require every founder in founders { not street.has(:open(founder.person)) }
  claim chose_in_turn(with_newcomers(street, founders, century), founders, century)
  claim if has_one_shop_each(street) {
    has_one_shop_each(with_newcomers(street, founders, century))
  }

  if founders.last() is some(founder) {
    earlier = founders[..founders.size - 1]
    newcomers_choose_in_turn(street, earlier, century)
    newcomers_fill_gaps(street, earlier, century)
    prove every other in earlier { other.person != founder.person }
  }
}

proof fn keepers_are_distinct(game: Game, century: Int) {
  spec street = street_in(game.founders, game.puzzle.first, century)
  claim has_one_shop_each(street)
  claim every lot in street {
    if lot is :open(keeper) { keeps_shop(game.founders, keeper, century) }
  }

  decreases century - game.puzzle.first + 1

  if century >= game.puzzle.first {
    keepers_are_distinct(game, century - 1)
    heirs = inheritance(game.founders, game.puzzle.first, century)

    // Only one member of each generation is ever born, so different parents have different heirs.
    prove every at in 0..heirs.size {
      every lower in 0..at {
        if heirs[at] is :open(_) { heirs[lower] != heirs[at] }
      }
    }

    newcomers_fill_gaps(heirs, game.founders, century)
    newcomers_choose_in_turn(heirs, game.founders, century)
  }
}
