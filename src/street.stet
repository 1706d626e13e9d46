// The street in each century, and whether the present one is what the puzzle asked for.
part proofs/street, proofs/lots

import ./cast { Century, Person, Sign, present }
import ./rules { Founder, Game, Nap, keeps_shop }

// A shop whose keeper was carried off holds its lot until the century ends.
pub type Lot = to_let | open(Person) | back_soon(Person)

pub fn Lot.sign(self) -> Sign? {
  // A closed shop counts as an empty lot.
  claim match self {
    :open(keeper) => result == keeper.sign()
    :back_soon(_) | :to_let => result is none
  }

  if self is :open(keeper) { keeper.sign() } else { none }
}

// The lots from No. 1, as far as the last one that has ever been taken.
pub fn lots(game: Game, century: Century) -> List<Lot> {
  // Every pillow and every heir who hasn't been carried off has a shop, and nobody else does.
  claim every person: Person {
    result.has(:open(person)) == keeps_shop(game.founders, person, century)
  }

  claim result == street_in(game.founders, game.puzzle.first, century)

  // Later events are left out here, so that nothing below can let them reach back.
  events = game.founders.filter(founder => min(founder.person.born, founder.settled) <= century)
  proof inheritance_follows_birth(game, events, century, century)
  proof later_events_are_idle(game.founders, game.puzzle.first, century, century)
  replay(events, game.puzzle.first, century)
}

// An heir has the parent's lot, which is closed if they've been carried off. Any other lot is to
// let or a newcomer's, and the street never gets shorter.
pub proof fn heirs_keep_the_lot(game: Game, century: Century) {
  require game.puzzle.first < century
  claim if lots(game, century - 1) returns before and lots(game, century) returns now {
    before.size <= now.size and every at, lot in now {
      if at < before.size and before[at] is :open(parent) {
        is_left_to_heir(lot, parent, game.founders, century)
      } else {
        lot == :to_let or went_to_newcomer(lot, game.founders, century)
      }
    }
  }

  // No line is so long that its next generation can't be counted.
  prove every parent: Person {
    if keeps_shop(game.founders, parent, century - 1) { parent.generation < 1 << 56 }
  }

  newcomers_fill_gaps(
    inheritance(game.founders, game.puzzle.first, century),
    game.founders,
    century,
  )
}

spec fn is_parent(parent: Person, heir: Person) -> Bool {
  parent.family == heir.family and parent.generation + 1 == heir.generation
}

spec fn is_at_home(founders: [Founder], heir: Person, century: Int) -> Bool {
  heir.born == century and every founder in founders { founder.person != heir }
}

spec fn is_left_to_heir(lot: Lot, parent: Person, founders: [Founder], century: Int) -> Bool {
  match lot {
    :to_let => false
    :open(heir) => is_parent(parent, heir) and is_at_home(founders, heir, century)
    :back_soon(heir) =>
      is_parent(parent, heir) and heir.born == century and not is_at_home(founders, heir, century)
  }
}

spec fn went_to_newcomer(lot: Lot, founders: [Founder], century: Int) -> Bool {
  any founder in founders { founder.settled == century and lot == :open(founder.person) }
}

// A newcomer passes over no lot that's to let. They choose in the order of the game's founders,
// which is the puzzle's shopkeepers and then each pillow in turn.
pub proof fn newcomers_take_the_lowest_lot(game: Game, century: Century) {
  claim if lots(game, century) returns now { chose_in_turn(now, game.founders, century) }

  if game.puzzle.first <= century {
    heirs = inheritance(game.founders, game.puzzle.first, century)

    // A founder inherits no open shop, so their only lot is the one that they choose.
    prove every founder in game.founders { not heirs.has(:open(founder.person)) }
    newcomers_choose_in_turn(heirs, game.founders, century)
  }
}

spec fn chose_in_turn(street: [Lot], founders: [Founder], century: Int) -> Bool {
  every turn, founder in founders {
    every at, lot in street {
      if founder.settled == century and lot == :open(founder.person) {
        every lower in 0..at {
          street[lower] != :to_let and every later in turn + 1..founders.size {
            street[lower] != :open(founders[later].person)
          }
        }
      }
    }
  }
}

pub proof fn nobody_keeps_two_shops(game: Game, century: Century) {
  claim if lots(game, century) returns now { has_one_shop_each(now) }

  keepers_are_distinct(game, century)
}

spec fn has_one_shop_each(street: [Lot]) -> Bool {
  every at, lot in street {
    every lower in 0..at {
      if lot is :open(_) { street[lower] != lot }
    }
  }
}

// A nap changes no street before both of its ends.
pub proof fn earlier_streets_are_untouched(game: Game, nap: Nap, century: Century) {
  require game.refusal(nap) is none
  require century < min(game.here, game.destination(nap))
  claim if game.after(nap) returns next
      and lots(next, century) returns now
      and lots(game, century) returns before {
    now == before
  }
}

fn replay(founders: [Founder], first: Century, last: Century) -> List<Lot> {
  claim every person: Person {
    result.has(:open(person)) == runs_shop(founders, first, person, last)
  }

  claim result == street_in(founders, first, last)

  var street = List<Lot>()
  for century in first..last + 1 {
    street = handed_down(street, founders, century)
    spec heirs = street
    for at, founder in founders {
      // The newcomers so far have each chosen a lot, in turn.
      invariant street == with_newcomers(heirs, founders[..at], century)
      invariant every person: Person {
        street.has(:open(person))
          == (heirs.has(:open(person))
            or any done in founders[..at] { done.person == person and done.settled == century })
      }

      if founder.settled == century { open_shop(edit street, founder.person) }
    }
  }

  street
}

fn handed_down(street: [Lot], founders: [Founder], century: Century) -> List<Lot> {
  claim every heir: Person {
    result.has(:open(heir))
      == (is_at_home(founders, heir, century)
        and any parent: Person { is_parent(parent, heir) and street.has(:open(parent)) })
  }

  claim result == street.map(lot => next_lot(lot, founders, century))

  street.map(lot => inherited(lot, founders, century))
}

// What the previous century's lot has become by this one.
fn inherited(lot: Lot, founders: [Founder], century: Century) -> Lot {
  claim result == next_lot(lot, founders, century)

  :open(parent) = lot else return :to_let
  heir = Person { family: parent.family, generation: parent.generation + 1, born: century }
  if founders.any(founder => founder.person == heir) { :back_soon(heir) } else { :open(heir) }
}

// A newcomer takes the lowest number that's to let.
fn open_shop(edit street: List<Lot>, keeper: Person) {
  claim every person: Person {
    street.has(:open(person)) == (person == keeper or (old street).has(:open(person)))
  }

  claim street == with_shop(old street, keeper)

  if street.find(:to_let) is some(at) {
    street[at] = :open(keeper)
  } else {
    street.push(:open(keeper))
  }
}

// What the pillow's own shop would say today after this nap, or none if it wouldn't have opened.
pub fn forecast(game: Game, nap: Nap) -> Sign? {
  claim (result is none) == (game.destination(nap) > present)
  claim if game.refusal(nap) is none
      and game.after(nap) returns next
      and lots(next, present) returns today {
    (result is none or any lot in today { is_dynasty_of(nap.pillow, lot) }) and every lot in today {
      if is_dynasty_of(nap.pillow, lot) { lot.sign() == result }
    }
  } by {
    if game.refusal(nap) is none
        and game.after(nap) returns next
        and lots(next, present) returns today {
      the_last_pillow_has_one_line(game, next, nap.pillow)
      if next.here <= present {
        prove today.has(:open(heir_today(nap.pillow, next.here)))
        trades_follow_on(nap.pillow.family.trade, nap.pillow.generation, present - next.here)
      }
    }
  }

  century = game.destination(nap)
  if century > present { return none }

  Sign { family: nap.pillow.family, trade: nap.pillow.trade().after(present - century) }
}

// Whether this is an open shop of the founder's, or of one of their descendants.
spec fn is_dynasty_of(founder: Person, lot: Lot) -> Bool {
  lot is :open(keeper) and (keeper == founder or rules.descends(founder, keeper))
}

// The sign that's lit at this place in the street, where 0 is No. 1.
pub fn sign_at(street: [Lot], at: Size) -> Sign? {
  claim if at < street.size { result == street[at].sign() } else { result is none }

  (try street.get(at)).sign()
}

pub fn wanted_at(goal: [Sign?], at: Size) -> Sign? {
  claim every sign: Sign { (result == sign) == (at < goal.size and goal[at] == sign) }

  if at < goal.size { goal[at] } else { none }
}

// The goal that asks for today's street as it stands. It's empty if nothing is open.
pub fn as_goal(game: Game) -> List<Sign?> {
  claim lots(game, present) returns _
    and every at: Size { wanted_at(result, at) == sign_at(lots(game, present), at) }

  claim result.is_empty() or result[result.size - 1] is not none

  signs = lots(game, present).map(lot => lot.sign())
  last_shop = signs.find_last_where(sign => sign is not none) else return []
  copy signs[..last_shop + 1]
}

pub fn is_won(game: Game) -> Bool {
  claim result
    == (game.puzzle.goal.size > 0 and game.here == present and every at: Size {
      sign_at(lots(game, present), at) == wanted_at(game.puzzle.goal, at)
    })

  claim if result { lots(game, present) returns _ }

  if game.puzzle.is_draft() or game.here != present { return false }

  street = lots(game, present)
  for at in 0..max(street.size, game.puzzle.goal.size) {
    if sign_at(street, at) != wanted_at(game.puzzle.goal, at) { return false }
  }

  true
}
