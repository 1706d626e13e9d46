test "what's written reads back" (nap: Nap) { expect read(write(nap), nap.pillow.born) == nap }

test "every family's name reads as that family" {
  family = each(Family.all)
  expect read("in:{family.first_name}", 21)?.pillow.family == family
}

test "a number counts the first member as 1" {
  expect read("OUT:Colin2", 20)
    == Nap { pillow: Person { family: :colin, generation: 1, born: 20 }, direction: :outbound }
  expect read("in:colin1", 21) == read("in:colin", 21)
}

test "other words aren't naps" {
  word = each(
    "",
    "dot",
    "in:",
    ":dot",
    "up:dot",
    "in:nobody",
    "in:dotty",
    "in:dot0",
    "in:dot-1",
    "in:dot99999999999999999999",
    "in:dót",
  )
  expect read(word, 21) is none
}

test "no word causes a panic" (word: Text) {
  _ = read(word, 21)
  _ = read("in:dot{word}", 21)
}
