import ./cast { present }
import ./rules { Game }
import ./solver
import ./street

test "every puzzle can be finished at home, in par and no fewer" {
  page = pages[each(0..pages.size)]
  var game = Game(page.puzzle)
  par = page.par else panic("{page.title} is a draft")
  route = solver.fewest_naps(game, par) else panic("{page.title} can't be finished in par")
  expect route.size == par

  for nap in route { game.nap(nap) }
  expect game.here == present
  expect street.lots(game, present).map(lot => lot.sign()).first_items(page.puzzle.goal.size)
    == page.puzzle.goal
  expect street.is_won(game)
}

expect pages.filter_map(page => page.par).is_sorted()
