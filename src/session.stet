// A puzzle, and the naps that the player has taken in it so far.
import ./book
import ./notation
import ./rules { Game, Nap, Refusal, leads_to }

pub type Session {
  pub readonly number: Int?,  // This is none for a puzzle that isn't in the book.
  pub readonly page: book.Page,
  pub readonly naps: List<Nap>,
  pub readonly game: Game,
}
  // The game that's shown and judged is the one that the rules make of these naps.
  claim Game(@page.puzzle) returns _ and leads_to(Game(@page.puzzle), @naps, @game)

// `position` counts the naps from 1.
pub type Mistake =
  | no_such_puzzle(Text)
  | not_a_nap(position: Int, word: Text)
  | refused(position: Int, nap: Nap, reason: Refusal)

pub fn Session.new(number: Int, words: [Text]) -> Session {
  claim if succeeds {
    result.page == book.pages[number - 1] and result.naps.size == words.size
  }

  if not (1 <= number <= book.pages.size) { fail Mistake.no_such_puzzle("{number}") }

  Session.of_page(book.pages[number - 1], words, number)
}

pub fn Session.of_page(page: book.Page, words: [Text], number: Int? = none) -> Session {
  claim if succeeds { result.page == page and result.naps.size == words.size }

  var game = Game(page.puzzle), naps = List<Nap>()
  for index, word in words {
    invariant naps.size == index and leads_to(Game(page.puzzle), naps, game)

    nap = notation.read(word, game.here) else fail Mistake.not_a_nap(index + 1, word)
    game.nap(nap) catch reason { fail Mistake.refused(index + 1, nap, reason) }
    naps.push(nap)
  }

  Session { number, page, naps, game }
}

pub fn Session.start(self) -> Game { Game(@page.puzzle) }
