// Why the shops that are handed down a century at a time are kept by the people whom the rules say
// are born.
part of street

// Whether this person opened a shop in this century, or inherited one.
spec fn runs_shop(founders: [Founder], first: Int, person: Person, century: Int) -> Bool {
  decreases century - first + 1

  if century < first { return false }
  (any founder in founders { founder.person == person and founder.settled == century })
    or (is_at_home(founders, person, century) and any parent: Person {
      is_parent(parent, person) and runs_shop(founders, first, parent, century - 1)
    })
}

proof fn heir_has_parent(game: Game, heir: Person) {
  require heir.generation > 0
  claim rules.is_ever_born(game.founders, heir) == any parent: Person {
    is_parent(parent, heir) and keeps_shop(game.founders, parent, heir.born - 1)
  }

  if rules.is_ever_born(game.founders, heir) {
    prove every founder in game.founders {
      if rules.is_heir(game.founders, founder, heir) {
        any parent: Person {
          is_parent(parent, heir) and keeps_shop(game.founders, parent, heir.born - 1)
        }
      }
    } by {
      parent = if is_parent(founder.person, heir) {
        founder.person
      } else {
        Person { family: heir.family, generation: heir.generation - 1, born: heir.born - 1 }
      }

      prove is_parent(parent, heir) and keeps_shop(game.founders, parent, heir.born - 1)
    }
  }
}

proof fn inheritance_follows_birth(game: Game, events: [Founder], last: Int, century: Int) {
  require century <= last
  require every founder: Founder {
    events.has(founder)
      == (game.founders.has(founder) and min(founder.person.born, founder.settled) <= last)
  }

  claim every person: Person {
    runs_shop(events, game.puzzle.first, person, century)
      == keeps_shop(game.founders, person, century)
  }

  decreases century - game.puzzle.first + 1

  if century >= game.puzzle.first {
    inheritance_follows_birth(game, events, last, century - 1)
    prove every person: Person {
      runs_shop(events, game.puzzle.first, person, century)
        == keeps_shop(game.founders, person, century)
    } by {
      if person.generation > 0 { heir_has_parent(game, person) }
    }
  }
}

// Who has a founder's shop today, if none of the line is carried off.
pub fn heir_today(founder: Person, settled: Century) -> Person {
  if settled >= present { return founder }
  Person { ..founder, generation: founder.generation + (present - settled), born: present }
}

pub proof fn the_last_pillow_has_one_line(game: Game, next: Game, pillow: Person) {
  require next.founders == game.founders + [Founder { person: pillow, settled: next.here }]
  claim heir_today(pillow, next.here) returns _
  claim if next.here <= present {
    keeps_shop(next.founders, heir_today(pillow, next.here), present)
  }

  claim every keeper: Person {
    if keeps_shop(next.founders, keeper, present)
        and (keeper == pillow or rules.descends(pillow, keeper)) {
      next.here <= present and keeper == heir_today(pillow, next.here)
    }
  }
}

proof fn trades_follow_on(trade: cast.Trade, first: Size, more: Size) {
  require first + more <= 1 << 56
  claim trade.after(first).after(more) == trade.after(first + more)
}
