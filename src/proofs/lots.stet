// Which lot each shop has. `street_in` gives every century's street from all of the founders, so
// that one century can be compared with the next.
part of street

spec fn street_in(founders: [Founder], first: Int, century: Int) -> [Lot] {
  decreases century - first + 1

  if century < first { return [] }
  heirs = street_in(founders, first, century - 1).map(lot => next_lot(lot, founders, century))
  with_newcomers(heirs, founders, century)
}

// The street before the century's newcomers arrive.
spec fn inheritance(founders: [Founder], first: Int, century: Int) -> [Lot] {
  street_in(founders, first, century - 1).map(lot => next_lot(lot, founders, century))
}

spec fn next_lot(lot: Lot, founders: [Founder], century: Int) -> Lot {
  :open(parent) = lot else return :to_let
  if parent.generation >= 1 << 56 or not (11 <= century <= 23) { return :to_let }
  heir = Person { family: parent.family, generation: parent.generation + 1, born: century }
  if is_at_home(founders, heir, century) { :open(heir) } else { :back_soon(heir) }
}

spec fn with_newcomers(street: [Lot], founders: [Founder], century: Int) -> [Lot] {
  founder = founders.last() else return street
  before = with_newcomers(street, founders[..founders.size - 1], century)
  if founder.settled == century { with_shop(before, founder.person) } else { before }
}

spec fn with_shop(street: [Lot], keeper: Person) -> [Lot] {
  at = street.find_where(lot => lot == :to_let) else return street + [:open(keeper)]
  street.with_item_at(at, :open(keeper))
}

spec fn events_until(founders: [Founder], last: Int) -> [Founder] {
  founders.filter(founder => min(founder.person.born, founder.settled) <= last)
}

proof fn later_events_are_idle(founders: [Founder], first: Int, last: Int, century: Int) {
  require century <= last
  claim street_in(events_until(founders, last), first, century)
    == street_in(founders, first, century)
  decreases century - first + 1

  if century >= first {
    later_events_are_idle(founders, first, last, century - 1)
    prove every lot: Lot {
      next_lot(lot, events_until(founders, last), century) == next_lot(lot, founders, century)
    }

    prove inheritance(events_until(founders, last), first, century)
      == inheritance(founders, first, century)
    later_founders_are_idle(inheritance(founders, first, century), founders, last, century)
  }
}

proof fn later_founders_are_idle(street: [Lot], founders: [Founder], last: Int, century: Int) {
  require century <= last
  claim with_newcomers(street, events_until(founders, last), century)
    == with_newcomers(street, founders, century)

  if founders.size > 0 {
    later_founders_are_idle(street, founders[..founders.size - 1], last, century)
  }
}

proof fn newcomers_fill_gaps(street: [Lot], founders: [Founder], century: Int) {
  spec filled = with_newcomers(street, founders, century)
  claim street.size <= filled.size
  claim every at, lot in filled {
    if at < street.size and street[at] != :to_let {
      lot == street[at]
    } else {
      lot == :to_let or went_to_newcomer(lot, founders, century)
    }
  }

  if founders.size > 0 {
    newcomers_fill_gaps(street, founders[..founders.size - 1], century)
  }
}
