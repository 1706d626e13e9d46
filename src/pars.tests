import ./book
import ./cast { Sign }

// The book's fifth puzzle, with another goal.
fn wanting(take goal: List<Sign?>) -> Puzzle { Puzzle { ..book.levels[4].page.puzzle, goal } }

test "par is worked out, and a draft has none" {
  expect work_out(book.levels[4].page.puzzle) == 6
  expect work_out(wanting([])) is none
}

test "a puzzle that's won before any nap, or has no finish, is refused" {
  expect work_out(wanting([Sign { family: :quill, trade: :bookie }])) fails :already_won
  expect work_out(wanting([Sign { family: :astrid, trade: :launderette }])) fails :no_finish
}
