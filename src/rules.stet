// The rules of napping. The player and the solver are both judged here.
import ./cast { Century, Family, Person, Sign, present }

pub data Puzzle {
  first: Century,  // The line runs from this century to `last`.
  last: Century,
  passengers: List<Family>,  // These start on the tram, each in their own century.
  shopkeepers: List<Family> = [],  // These opened a shop in their own century, with no help.
  goal: List<Sign?> = [],  // The present-day street from No. 1, with none where no shop is open.
}
  where first <= present <= last
    and (every family in passengers { first <= family.century <= last })
    and (every family in shopkeepers { first <= family.century <= last })
    and (every i in 0..shopkeepers.size {
      every j in 0..i { shopkeepers[i] != shopkeepers[j] }
    })

// A draft is for trying out a cast. It asks for no street, not even an empty one.
pub fn Puzzle.is_draft(self) -> Bool { @goal.is_empty() }

pub type Direction = inbound | outbound
pub data Nap { pillow: Person, direction: Direction }
pub type Refusal = not_aboard | no_tram | erases(Person)

// Someone who opened a shop. They have an heir in each later century, until one is carried off.
pub data Founder { person: Person, settled: Century }

// All of history follows from `founders`: the puzzle's shopkeepers, and then each pillow in turn.
pub type Game {
  pub readonly puzzle: Frozen<Puzzle>,
  pub readonly here: Century,
  pub readonly founders: List<Founder>,
}
  // Nobody who has been moved is ever erased.
  claim every founder in @founders { is_ever_born(@founders, founder.person) }
  claim elders_first(@founders)
  claim @puzzle.first <= @here <= @puzzle.last
  claim every founder in @founders { @puzzle.first <= founder.settled }

  // A line spans at most 12 generations, so there's always room to count one more.
  claim every founder in @founders { founder.person.generation <= 12 * @founders.size }

// Someone is born if they're a family's first member, or an heir of a founder whose line nobody
// has carried off in between.
pub spec fn is_ever_born(founders: [Founder], person: Person) -> Bool {
  if person.generation == 0 { return person.born == person.family.century }
  any founder in founders { is_heir(founders, founder, person) }
}

pub spec fn is_heir(founders: [Founder], founder: Founder, person: Person) -> Bool {
  descends(founder.person, person)
    and person.born - founder.settled == person.generation - founder.person.generation
    and every other in founders {
      not (descends(founder.person, other.person) and descends(other.person, person))
    }
}

pub spec fn descends(elder: Person, younger: Person) -> Bool {
  elder.family == younger.family and elder.generation < younger.generation
}

pub spec fn elders_first(founders: [Founder]) -> Bool {
  every i in 0..founders.size {
    every j in 0..i {
      if founders[j].person.family == founders[i].person.family {
        descends(founders[j].person, founders[i].person)
      }
    }
  }
}

// Whether leaving the pillow in that century would mean that this person is never born.
pub spec fn would_erase(game: Game, pillow: Person, century: Century, person: Person) -> Bool {
  not is_ever_born(game.founders + [Founder { person: pillow, settled: century }], person)
}

pub fn Game.new(take puzzle: Puzzle) -> Game {
  // You begin at home, and only the puzzle's shopkeepers have settled.
  claim result.here == present and result.puzzle == old puzzle
  claim result.founders.size == result.puzzle.shopkeepers.size
  claim every at, family in result.puzzle.shopkeepers {
    result.founders[at] == Founder { person: family.first_member(), settled: family.century }
  }

  founders = puzzle.shopkeepers.map(family => Founder {
    person: family.first_member(),
    settled: family.century,
  })

  Game { puzzle: Frozen.of(puzzle), here: present, founders }
}

// Whether this person is born in history as it now stands.
fn Game.is_born(self, person: Person) -> Bool {
  claim result == is_ever_born(@founders, person)

  if person.generation == 0 { return person.born == person.family.century }

  founder = @founders.last_where(each => is_ancestor(each.person, person)) else return false
  person.born - founder.settled == person.generation - founder.person.generation
}

// A family has one member in each generation, so its tree is a single line.
pub fn is_ancestor(elder: Person, younger: Person) -> Bool {
  elder.family == younger.family and elder.generation < younger.generation
}

// Everyone rides the tram in the century of their birth, except founders, who have got off for
// good.
pub fn Game.is_aboard(self, person: Person) -> Bool {
  claim result
    == (is_ever_born(@founders, person)
      and (person.generation > 0 or @puzzle.passengers.has(person.family))
      and every founder in @founders { founder.person != person })

  @is_born(person)
    and (person.generation > 0 or @puzzle.passengers.has(person.family))
    and not @founders.any(founder => founder.person == person)
}

pub fn Game.passengers(self, century: Century) -> List<Person> {
  claim every person: Person {
    result.has(person) == (person.born == century and @is_aboard(person))
  }

  claim result.all_distinct(person => person)

  var aboard = List<Person>()
  for family in @puzzle.passengers {
    person = family.first_member()
    if person.born == century and @is_aboard(person) { aboard.push_unique(person) }
  }

  for at, founder in @founders {
    invariant every person in aboard { person.born == century and @is_aboard(person) }
    invariant every person: Person {
      if person.born == century
          and @is_aboard(person)
          and (person.generation == 0
            or any done in @founders[..at] { is_heir(@founders, done, person) }) {
        aboard.has(person)
      }
    }

    if founder.settled >= century { continue }
    generation = founder.person.generation + (century - founder.settled)
    heir = Person { family: founder.person.family, generation, born: century }
    if @is_aboard(heir) { aboard.push_unique(heir) }
  }

  aboard
}

pub spec fn keeps_shop(founders: [Founder], person: Person, century: Int) -> Bool {
  (any founder in founders { founder.person == person and founder.settled == century })
    or (person.generation > 0
      and person.born == century
      and is_ever_born(founders, person)
      and every founder in founders { founder.person != person })
}

// Everyone who has a shop open in this century: its founders, and the heirs who are still there.
pub fn Game.keepers(self, century: Century) -> List<Person> {
  claim every person: Person { result.has(person) == keeps_shop(@founders, person, century) }
  claim result.all_distinct(person => person)

  newcomers = @founders.filter(founder => founder.settled == century).map(founder => founder.person)
  newcomers + @passengers(century).filter(person => person.generation > 0)
}

// The conductor wakes you at the terminus, however soft the shoulder.
pub fn Game.destination(self, nap: Nap) -> Century {
  // A nap is as long as the shoulder is soft, in the tram's direction, or else ends at the
  // terminus.
  spec slept = if nap.direction == :outbound { result - @here } else { @here - result }
  spec terminus = if nap.direction == :outbound { @puzzle.last } else { @puzzle.first }
  claim 0 <= slept <= nap.pillow.cloth().softness
  claim slept == nap.pillow.cloth().softness or result == terminus
  claim @puzzle.first <= result <= @puzzle.last

  softness = nap.pillow.cloth().softness
  match nap.direction {
    :inbound => max(@here - softness, @puzzle.first)
    :outbound => min(@here + softness, @puzzle.last)
  }
}

// Returns why this nap can't be taken, or none if it can.
pub fn Game.refusal(self, nap: Nap) -> Refusal? {
  spec is_offered =
    nap.pillow.born == @here and @is_aboard(nap.pillow) and @destination(nap) != @here
  claim (result is none or result is some(:erases(_))) == is_offered

  // A nap is forbidden exactly when it would erase someone who has already been moved.
  claim if result is none {
    every moved in @founders {
      not would_erase(self, nap.pillow, @destination(nap), moved.person)
    }
  }

  claim if result is some(:erases(victim)) {
    @founders.any(moved => moved.person == victim)
      and would_erase(self, nap.pillow, @destination(nap), victim)
  }

  if nap.pillow.born != @here or not @is_aboard(nap.pillow) { return :not_aboard }
  if @destination(nap) == @here { return :no_tram }

  // Carrying someone off replaces all of their descendants with ones born in other centuries.
  descendant = try @founders.first_where(founder => is_ancestor(nap.pillow, founder.person))
  :erases(descendant.person)
}

// Fails with the nap's Refusal, if it has one.
pub fn Game.nap(edit self, nap: Nap) {
  claim fails == ((old self).refusal(nap) is not none)
  claim self == if succeeds { (old self).after(nap) } else { old self }

  if @refusal(nap) is some(reason) { fail reason }
  self = @after(nap)
}

pub fn Game.after(take self, nap: Nap) -> Game {
  require @refusal(nap) is none
  claim result.here == (old self).destination(nap)
  claim result.founders == old @founders + [Founder { person: nap.pillow, settled: result.here }]
  claim result.puzzle == old @puzzle

  here = @destination(nap)
  Game { ..self, here, founders: @founders + [Founder { person: nap.pillow, settled: here }] }
}

// Whether the rules allow each of these naps in turn, and they take `start` to `end`.
pub spec fn leads_to(start: Game, naps: [Nap], end: Game) -> Bool {
  decreases naps.size

  nap = naps.last() else return end == start
  any before: Game {
    leads_to(start, naps[..naps.size - 1], before)
      and before.refusal(nap) is none
      and before.after(nap) returns _
      and before.after(nap) == end
  }
}

// So the solver, which takes a player's naps again, reaches the position that the player sees.
pub proof fn naps_lead_to_one_game(start: Game, naps: [Nap], end: Game) {
  require leads_to(start, naps, end)
  claim every other: Game {
    if leads_to(start, naps, other) { other == end }
  }

  decreases naps.size

  if naps.size > 0 {
    prove every before: Game {
      if leads_to(start, naps[..naps.size - 1], before) {
        every other: Game {
          if leads_to(start, naps[..naps.size - 1], other) { other == before }
        }
      }
    } by {
      naps_lead_to_one_game(start, naps[..naps.size - 1], before)
    }
  }
}

// Each of the naps has to be allowed when its turn comes.
pub fn Game.after_all(self, naps: [Nap]) -> Game {
  claim leads_to(self, naps, result)

  var game = copy self
  for nap in naps {
    // allow(slow-guard): a list of naps is short, and each should be judged.
    game = game.after(nap)
  }

  game
}

pub fn Game.allowed_naps(self) -> List<Nap> {
  claim every nap: Nap { result.has(nap) == (@refusal(nap) is none) }

  var allowed = List<Nap>()
  pillows = @passengers(@here)
  for at, pillow in pillows {
    invariant every nap: Nap {
      allowed.has(nap) == (pillows[..at].has(nap.pillow) and @refusal(nap) is none)
    }

    inbound = Nap { pillow, direction: :inbound }
    outbound = Nap { pillow, direction: :outbound }
    if @refusal(inbound) is none { allowed.push(inbound) }
    if @refusal(outbound) is none { allowed.push(outbound) }
  }

  allowed
}

// A nap changes nobody's place on the tram before both of its ends.
pub proof fn earlier_trams_are_untouched(game: Game, nap: Nap, person: Person) {
  require game.refusal(nap) is none
  require person.born < min(game.here, game.destination(nap))
  claim game.after(nap).is_aboard(person) == game.is_aboard(person)
}
