// Games for tests to look at.
import ./book
import ./notation
import ./rules { Puzzle }
import ./session { Session }

// The same session, with these naps typed after its own.
pub fn nap_on(played: Session, words: [Text]) -> Session {
  Session.of_page(played.page, played.naps.map(notation.write) + words, played.number)
}

pub const draft = book.Page {
  title: "Trying Things Out",
  story: none,
  par: none,
  puzzle: Puzzle { first: 19, last: 21, passengers: [:priya, :mabel, :colin] },
}

// Takes one of the allowed naps for each choice, in one of the book's puzzles.
pub fn wander(puzzle: u8, choices: [u8]) -> Session {
  wander_from(Session(Int(puzzle) % book.pages.size + 1, []), choices)
}

pub fn wander_from(take played: Session, choices: [u8]) -> Session {
  for choice in choices {
    allowed = played.game.allowed_naps()
    if allowed.is_empty() { break }
    played = nap_on(played, [notation.write(allowed[choice % allowed.size])])
  }

  played
}
