// These read what's printed, do as it says, and look at what comes of it.
import ./helpers { draft, in_book, nap_on, retyped, wander, wander_from }
import ./pages { Page }
import ./rules { Puzzle }

// What the last nap did, in a forecast's words, going by the street alone.
fn outcome(played: Session) -> Text {
  pillow = played.naps[played.naps.size - 1].pillow
  signs = street.lots(played.game, present).filter_map(lot => {
    :open(keeper) = lot else return none
    if keeper.family != pillow.family or keeper.generation < pillow.generation { return none }
    some(names.with_article(names.lot(lot)))
  })

  shop = if signs.is_empty() { "too late to open a shop" } else { "for {signs.join(" and ")}" }
  "to the {ordinal(played.game.here)}, {shop} today"
}

test "each nap on offer does what's printed beside it" (puzzle: u8, choices: List<u8>) {
  played = wander(puzzle, choices)
  if street.is_won(played.game) { return }

  told = position(played)
  var offered = List<Text>()
  for line in told.lines().filter(line => line.starts_with("  in:") or line.starts_with("  out:")) {
    (word, some(rest)) = line.trim().cut(' ') else panic("each nap has a remark")
    remark = rest.trim()
    if remark.starts_with("forbidden:") {
      expect nap_on(played, [word]) fails :refused(_, _, :erases(_))
    } else if remark.starts_with("no tram:") {
      expect nap_on(played, [word]) fails :refused(_, _, :no_tram)
    } else {
      expect remark == outcome(nap_on(played, [word]))
      offered.push(word)
    }
  }

  expect offered.sorted() == played.game.allowed_naps().map(notation.write).sorted()
  expect told.ends_with("Take back a nap.\n") == offered.is_empty()
}

// A draft of these people, on the shortest line that has room for them.
fn draft_of(passenger: Family, others: [(Family, Bool)]) -> Session {
  var passengers: List<Family> = [passenger], shopkeepers = List<Family>()
  for (family, keeps_shop) in others {
    if passengers.has(family) or shopkeepers.has(family) { continue }
    if keeps_shop { shopkeepers.push(family) } else { passengers.push(family) }
  }

  var first: Century = present, last: Century = present
  for family in passengers + shopkeepers {
    first = min(first, family.century)
    last = max(last, family.century)
  }

  puzzle = Puzzle { first, last, passengers, shopkeepers }
  Session.of_page(Page { ..draft, puzzle }, [])
}

test "in any draft, a player who's stuck is told to do something that can be done" (
  passenger: Family,
  others: List<(Family, Bool)>,
  choices: List<u8>,
) {
  played = wander_from(draft_of(passenger, others), choices)
  told = position(played)
  is_stuck = played.game.allowed_naps().is_empty()
  expect told.lower_ascii().contains("take back") == (is_stuck and played.naps.size > 0)
  expect told.ends_with("Change the draft's passengers or its line.\n")
    == (is_stuck and played.naps.size == 0)
}

test "a forecast may be for an heir's second start, or for no shop at all" {
  told = position(Session(4, []))
  expect told.contains("  in:grace5    to the 18th, for a pirate ironmonger today\n")
  expect told.contains("  out:dot      to the 22nd, too late to open a shop today\n")
}

// The session once the naps that these words say to take back are gone.
fn taken_back(played: Session, told: Str) -> Session {
  typed = played.naps.map(notation.write)
  some(rest) = told.lines()[0].cut_text("Take back ").1 else return copy played
  undone: List<Text> = rest.trim_suffix(".").words().map(word => copy word)
  expect not undone.is_empty() and typed.last_items(undone.size) == undone
  retyped(played, typed[..typed.size - undone.size])
}

test "doing as a solution or a hint says finishes the puzzle" (
  puzzle: u8,
  choices: List<u8>,
  limit: u8,
) {
  played = wander(puzzle % 6, choices)  // The last three take longer to search.
  max_naps = Int(limit) % 8
  advice = solver.advise(played.start(), played.naps, max_naps) else return
  solved = solution(played, advice, max_naps)
  hinted = hint(played, advice, max_naps)
  resumed = taken_back(played, solved)
  expect taken_back(played, hinted).naps == resumed.naps

  if street.is_won(resumed.game) {
    expect solved.ends_with(nothing_to_do) and hinted.ends_with(nothing_to_do)
    return
  }

  [.., count, last] = solved.lines() else panic("a solution has two lines")
  route: List<Text> = last.words().map(word => copy word)
  expect count == "Fewest naps: {route.size}"
  expect street.is_won(nap_on(resumed, route).game)

  promise = "You can finish in {route.size.with_noun("nap", "naps")}, counting that one."
  expect hinted.ends_with("Try {route[0]}, {outcome(nap_on(resumed, route[..1]))}. {promise}\n")
}

test "after a nap too many, the advice is just to take it back" {
  played = Session(1, ["in:dot", "out:beau", "in:colin"])
  advice = solver.advise(played.start(), played.naps, 12) else panic("it was won")
  expect hint(played, advice, 12)
    == "There's no way to finish from here within 12 naps. Take back in:colin.\n{nothing_to_do}"
}

test "the list of what's wanted is all ticked exactly when being home would win" (
  puzzle: u8,
  choices: List<u8>,
) {
  game = wander(puzzle, choices).game
  lots = street.lots(game, present)
  lines = checklist(game).lines().map(line => line.words().list().join(" "))
  for at in 0..max(lots.size, game.puzzle.goal.size) {
    found = street.sign_at(lots, at)
    wanted = street.wanted_at(game.puzzle.goal, at)
    if found != wanted {
      expect lines.has("No. {at + 1} {names.wanted(wanted)} no, {names.wanted(found)}")
    } else if wanted is some(sign) {
      expect lines.has("No. {at + 1} {names.shop(sign)} yes")
    }
  }

  expect street.is_won(game)
    == (game.here == present and lines[1..].all(line => line.ends_with(" yes")))
}

test "a win in more naps than par is still a win" {
  naps = """
    in:priya in:pip3 in:quill in:odo out:astrid out:quill4 in:pip7 out:odo5 out:pip8 out:quill5
    in:vega out:odo9
    """
  expect position(in_book(9, naps))
    .ends_with("You're home, and the street is just right, in 12 naps. Par is 10.\n")
}

test "history numbers the closed and empty lots along with the open ones" {
  told = position(Session(5, ["in:colin", "out:quill6", "out:colin3", "in:bolt"]))
  expect told.contains("[1 back in 5 minutes] [2 commuter launderette]\n  20th")
  expect told.contains("[1 to let] [2 commuter bathhouse]\n  21st")
}

test "a draft has no par and no Wanted section, and being home doesn't win it" {
  told = position(Session.of_page(draft, each([], ["in:colin", "out:mabel", "out:colin2"])))
  expect told.starts_with("Trying Things Out\n\n")
  expect not told.contains("Wanted") and not told.contains("just right")
  expect told.contains("\n\nYou're in the 21st century.\n")
}

test "a fault shows only the start of an enormous word" {
  expect file_fault(:at(1, "é".repeat(9999), "no")) == "line 1, {"é".repeat(250)}...: no"
}
