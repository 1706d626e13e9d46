// A puzzle, and the naps that the player has taken in it so far.
import ./book { Level }
import ./notation
import ./pages { Page }
import ./pars
import ./rules { Game, Nap, Refusal, leads_to }

pub type Session {
  pub readonly number: Int?,  // This is none for a puzzle that isn't in the book.
  pub readonly page: Page,
  pub readonly par: Size?,
  pub readonly naps: List<Nap>,
  pub readonly game: Game,
}
  // The game that's shown and judged is the one that the rules make of these naps.
  claim Game(@page.puzzle) returns _ and leads_to(Game(@page.puzzle), @naps, @game)

  // Every puzzle has a par, unless it's a draft.
  claim (@par is none) == @page.puzzle.is_draft()

// `position` counts the naps from 1.
pub type Mistake =
  | no_such_puzzle(Text)
  | not_a_nap(position: Int, word: Text)
  | refused(position: Int, nap: Nap, reason: Refusal)

pub fn Session.new(number: Int, words: [Text]) -> Session {
  spec level = book.levels[number - 1]
  claim if succeeds {
    result.page == level.page and result.par == level.par and result.naps.size == words.size
  }

  if not (1 <= number <= book.levels.size) { fail Mistake.no_such_puzzle("{number}") }

  Level { par, page } = book.levels[number - 1]
  replay(number, page, par, words)
}

// Works out the par before it reads any nap, and fails if the puzzle is Unplayable.
pub fn Session.of_page(page: Page, words: [Text]) -> Session {
  claim if succeeds {
    result.number is none
      and result.page == page
      and result.par == pars.work_out(page.puzzle)
      and result.naps.size == words.size
  }

  replay(none, page, pars.work_out(page.puzzle), words)
}

fn replay(number: Int?, page: Page, par: Size?, words: [Text]) -> Session {
  require (par is none) == page.puzzle.is_draft()
  claim if succeeds {
    result.number == number
      and result.page == page
      and result.par == par
      and result.naps.size == words.size
  }

  var game = Game(page.puzzle), naps = List<Nap>()
  for index, word in words {
    invariant naps.size == index and leads_to(Game(page.puzzle), naps, game)

    nap = notation.read(word, game.here) else fail Mistake.not_a_nap(index + 1, word)
    game.nap(nap) catch reason { fail Mistake.refused(index + 1, nap, reason) }
    naps.push(nap)
  }

  Session { number, page, par, naps, game }
}

pub fn Session.start(self) -> Game { Game(@page.puzzle) }
