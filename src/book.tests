import ./cast { present }
import ./rules { Game }
import ./solver
import ./street

test "every puzzle can be finished at home, in par and no fewer" {
  Level { par, page } = levels[each(0..levels.size)]
  var game = Game(page.puzzle)
  route = solver.fewest_naps(game, par) else panic("{page.title} can't be finished in par")
  expect route.size == par

  for nap in route { game.nap(nap) }
  expect game.here == present
  expect street.lots(game, present).map(lot => lot.sign()).first_items(page.puzzle.goal.size)
    == page.puzzle.goal
  expect street.is_won(game)
}

expect levels.map(level => level.par).is_sorted()
