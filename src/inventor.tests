import ./pars

// Every way to win in at most this many naps, found by trying everything.
fn ways_to_win(game: Game, max_naps: Size) -> List<List<Nap>> {
  if street.is_won(game) { return [[]] }

  var ways = List<List<Nap>>()
  if max_naps == 0 { return ways }

  for nap in game.allowed_naps() {
    for rest in ways_to_win(game.after(nap), max_naps - 1) { ways.push([nap] + rest) }
  }

  ways
}

test "a short puzzle has no way to win under par, or in par without an heir" (seed: Seed) {
  par = each(4, 5)
  ways = ways_to_win(Game(invent(seed, par).puzzle), par)
  expect not ways.is_empty()
  expect ways.all(way => way.size == par and way.any(nap => nap.pillow.generation > 0))
}

test "an invented puzzle reads back from its file, with the par that was asked for" {
  par = each(4..=10)
  invented = invent(each(0, 999_999_999), par)
  file = puzzle_file.read(puzzle_file.write(invented))
  expect file == invented and file.story is not none
  expect pars.work_out(file.puzzle) == par
}

test "the longest title and story fit in a file" (seed: Int) {
  var rng = random.new(seed)
  longest_shop = Sign { family: :quill, trade: :launderette }
  for _ in 0..50 {
    expect random_title(edit rng).size <= 40 and random_story(edit rng, [longest_shop]).size <= 120
  }
}
