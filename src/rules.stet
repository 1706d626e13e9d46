// The rules of napping. The player and the solver are both judged here.
import ./cast { Century, Family, Person, Sign, present }

pub data Puzzle {
  first: Century,  // The line runs from this century to `last`.
  last: Century,
  passengers: List<Family>,  // These start on the tram, each in their own century.
  shopkeepers: List<Family> = [],  // These opened a shop in their own century, with no help.
  goal: List<Sign?> = [],  // The present-day street from No. 1, with none where no shop is open.
}
  where first <= present <= last
    and (every family in passengers { first <= family.century <= last })
    and (every family in shopkeepers { first <= family.century <= last })
    and (every i in 0..shopkeepers.size {
      every j in 0..i { shopkeepers[i] != shopkeepers[j] }
    })

pub type Direction = inbound | outbound
pub data Nap { pillow: Person, direction: Direction }
pub type Refusal = not_aboard | no_tram | erases(Person)

// Someone who opened a shop. They have an heir in each later century, until one is carried off.
pub data Founder { person: Person, settled: Century }

// All of history follows from `founders`: the puzzle's shopkeepers, and then each pillow in turn.
pub type Game {
  pub readonly puzzle: Frozen<Puzzle>,
  pub readonly here: Century,
  pub readonly founders: List<Founder>,
}

pub fn Game.new(take puzzle: Puzzle) -> Game {
  founders = puzzle.shopkeepers.map(family => Founder {
    person: family.first_member(),
    settled: family.century,
  })

  Game { puzzle: Frozen.of(puzzle), here: present, founders }
}

// Whether this person is born in history as it now stands.
fn Game.is_born(self, person: Person) -> Bool {
  if person.generation == 0 { return person.born == person.family.century }

  founder = @founders.last_where(each => is_ancestor(each.person, person)) else return false
  person.born - founder.settled == person.generation - founder.person.generation
}

// A family has one member in each generation, so its tree is a single line.
fn is_ancestor(elder: Person, younger: Person) -> Bool {
  elder.family == younger.family and elder.generation < younger.generation
}

// Everyone rides the tram in the century of their birth, except founders, who have got off for
// good.
pub fn Game.is_aboard(self, person: Person) -> Bool {
  @is_born(person)
    and (person.generation > 0 or @puzzle.passengers.has(person.family))
    and not @founders.any(founder => founder.person == person)
}

pub fn Game.passengers(self, century: Century) -> List<Person> {
  var aboard = List<Person>()
  for family in @puzzle.passengers {
    person = family.first_member()
    if person.born == century and @is_aboard(person) { aboard.push_unique(person) }
  }

  for founder in @founders {
    if founder.settled >= century { continue }
    generation = founder.person.generation + (century - founder.settled)
    heir = Person { family: founder.person.family, generation, born: century }
    if @is_aboard(heir) { aboard.push_unique(heir) }
  }

  aboard
}

// The conductor wakes you at the terminus, however soft the shoulder.
pub fn Game.destination(self, nap: Nap) -> Century {
  softness = nap.pillow.cloth().softness
  match nap.direction {
    :inbound => max(@here - softness, @puzzle.first)
    :outbound => min(@here + softness, @puzzle.last)
  }
}

// Returns why this nap can't be taken, or none if it can.
pub fn Game.refusal(self, nap: Nap) -> Refusal? {
  if nap.pillow.born != @here or not @is_aboard(nap.pillow) { return :not_aboard }
  if @destination(nap) == @here { return :no_tram }

  // Carrying someone off replaces all of their descendants with ones born in other centuries.
  descendant = try @founders.first_where(founder => is_ancestor(nap.pillow, founder.person))
  :erases(descendant.person)
}

// Fails with the nap's Refusal, if it has one.
pub fn Game.nap(edit self, nap: Nap) {
  if @refusal(nap) is some(reason) { fail reason }
  self = @after(nap)
}

pub fn Game.after(take self, nap: Nap) -> Game {
  require @refusal(nap) is none

  here = @destination(nap)
  Game { ..self, here, founders: @founders + [Founder { person: nap.pillow, settled: here }] }
}

// Each of the naps has to be allowed when its turn comes.
pub fn Game.after_all(self, naps: [Nap]) -> Game {
  var game = copy self
  for nap in naps { game = game.after(nap) }
  game
}

pub fn Game.allowed_naps(self) -> List<Nap> {
  var allowed = List<Nap>()
  for pillow in @passengers(@here) {
    for direction in Direction.all {
      nap = Nap { pillow, direction }
      if @refusal(nap) is none { allowed.push(nap) }
    }
  }

  allowed
}
