// Games for tests to look at, and ways to nap in them.
import ./book
import ./cast { Family, Person }
import ./notation
import ./pages { Page }
import ./rules { Direction, Game, Nap, Puzzle }
import ./session { Session }

pub const draft = Page {
  title: "Trying Things Out",
  story: none,
  puzzle: Puzzle { first: 19, last: 21, passengers: [:priya, :mabel, :colin] },
}

// One of the book's puzzles, after naps such as "in:dot out:beau".
pub fn in_book(number: Int, naps: Str) -> Session {
  Session(number, naps.words().map(word => copy word))
}

// The same puzzle, with these naps in place of the session's own.
pub fn retyped(played: Session, words: [Text]) -> Session {
  if played.number is some(number) {
    Session(number, words)
  } else {
    Session.of_page(played.page, words)
  }
}

// The same session, with these naps typed after its own.
pub fn nap_on(played: Session, words: [Text]) -> Session {
  retyped(played, played.naps.map(notation.write) + words)
}

// Naps on the member of this family who was born in the century that you're in.
pub fn doze(edit game: Game, direction: Direction, family: Family, generation: Size = 0) {
  game.nap(Nap { pillow: Person { family, generation, born: game.here }, direction })
}

// Takes one of the allowed naps for each choice, until none is allowed.
pub fn chosen_naps(take game: Game, choices: [u8]) -> List<Nap> {
  var naps = List<Nap>()
  for choice in choices {
    allowed = game.allowed_naps()
    if allowed.is_empty() { break }

    nap = allowed[choice % allowed.size]
    game.nap(nap)
    naps.push(nap)
  }

  naps
}

pub fn wander_from(played: Session, choices: [u8]) -> Session {
  nap_on(played, chosen_naps(played.game, choices).map(notation.write))
}

// Wanders in one of the book's puzzles.
pub fn wander(puzzle: u8, choices: [u8]) -> Session {
  wander_from(Session(Int(puzzle) % book.levels.size + 1, []), choices)
}
