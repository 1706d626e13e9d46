// Works out a puzzle's par, which is the fewest naps that finish it, and refuses one that has none.
import ./rules { Game, Puzzle }
import ./solver { can_win }

// The most naps that a puzzle may need. The claims spell this number out, so that they check it.
pub const max_par = 12

pub type Unplayable = already_won | no_finish

// Returns none for a draft. Fails if the puzzle is Unplayable.
pub fn work_out(puzzle: Puzzle) -> Size? {
  spec start = Game(puzzle)
  claim if succeeds { (result is none) == puzzle.goal.is_empty() }

  // The puzzle can be finished in its par, and no fewer naps would do.
  claim if succeeds and result is some(par) {
    1 <= par <= 12 and can_win(start, par) and not can_win(start, par - 1)
  }

  // No other puzzle is refused.
  claim if fails Unplayable.already_won { can_win(start, 0) }
  claim if fails Unplayable.no_finish { puzzle.goal.size > 0 and not can_win(start, 12) }

  if puzzle.is_draft() { return none }

  route = solver.fewest_naps(Game(puzzle), max_par) else fail Unplayable.no_finish
  if route.is_empty() { fail Unplayable.already_won }

  route.size
}
