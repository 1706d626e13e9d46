// Finds the fewest naps that finish a puzzle. It knows no rules of its own, and asks the game.
import ./cast { longest_nap, present }
import ./rules { Game, Nap }
import ./street

// Returns a shortest way to win, or none if there's none of at most `max_naps`. History can be
// rewritten for ever, so without a limit the search from a lost position might never end.
pub fn fewest_naps(game: Game, max_naps: Size) -> List<Nap>? {
  for nap_count in 0..=max_naps {
    if search(game, nap_count) is some(route) { return route }
  }

  none
}

fn search(game: Game, max_naps: Size) -> List<Nap>? {
  if (game.here - present).abs() > longest_nap * max_naps { return none }
  if street.is_won(game) { return some([]) }
  if max_naps == 0 { return none }

  for nap in game.allowed_naps() {
    if search((copy game).after(nap), max_naps - 1) is some(rest) { return [nap] + rest }
  }

  none
}

// A way to win: take back all but the first `kept` naps, and then take `route`.
pub data Advice { kept: Size, route: List<Nap> }

// Advises a player who began at `start` and took `naps`. It takes back none of them if it can win
// from where they are, and returns none if it can't win even from the start.
pub fn advise(start: Game, naps: [Nap], max_naps: Size) -> Advice? {
  if fewest_naps(start.after_all(naps), max_naps) is some(route) {
    return Advice { kept: naps.size, route }
  }

  // A search that fails is the slowest kind, so find the nap that went wrong by halving.
  var advice = Advice { kept: 0, route: try fewest_naps(start, max_naps) }
  var lost = naps.size
  while lost - advice.kept > 1 {
    middle = (advice.kept + lost) / 2
    if fewest_naps(start.after_all(naps[..middle]), max_naps) is some(route) {
      advice = Advice { kept: middle, route }
    } else {
      lost = middle
    }
  }

  advice
}
