// Games for tests to look at.
import ./book
import ./notation
import ./session { Session }

// The same session, with these naps typed after its own.
pub fn nap_on(played: Session, words: [Text]) -> Session {
  Session(played.number, played.naps.map(notation.write) + words)
}

// Takes one of the allowed naps for each choice, in one of the book's puzzles.
pub fn wander(puzzle: u8, choices: [u8]) -> Session {
  var played = Session(Int(puzzle) % book.pages.size + 1, [])
  for choice in choices {
    allowed = played.game.allowed_naps()
    if allowed.is_empty() { break }
    played = nap_on(played, [notation.write(allowed[choice % allowed.size])])
  }

  played
}
