// Finds the fewest naps that finish a puzzle. It knows no rules of its own, and asks the game.
import ./cast { longest_nap, present }
import ./rules { Game, Nap }
import ./street

// Returns a shortest way to win, or none if there's none of at most `max_naps`. History can be
// rewritten for ever, so without a limit the search from a lost position might never end.
pub fn fewest_naps(game: Game, max_naps: Size) -> List<Nap>? {
  for nap_count in 0..=max_naps {
    if search(game, nap_count) is some(route) { return route }
  }

  none
}

fn search(game: Game, max_naps: Size) -> List<Nap>? {
  if (game.here - present).abs() > longest_nap * max_naps { return none }
  if street.is_won(game) { return some([]) }
  if max_naps == 0 { return none }

  for nap in game.allowed_naps() {
    if search(game.after(nap), max_naps - 1) is some(rest) { return [nap] + rest }
  }

  none
}
