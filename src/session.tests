import ./street

test "you may nap on after a win, and only the last position is judged" {
  won = Session(1, ["in:dot", "out:beau"])
  expect street.is_won(won.game)

  restless = Session(1, ["in:dot", "out:beau", "in:colin"])
  expect restless.game == won.game.after(restless.naps[2])
  expect not street.is_won(restless.game)
}

test "a founder never rides again, whether they settled in this century or were born in it" {
  expect Session(1, ["in:dot", "out:dot"]) fails :refused(2, _, :not_aboard)
  expect Session(1, ["in:dot", "out:beau", "in:dot"]) fails :refused(3, _, :not_aboard)
}
