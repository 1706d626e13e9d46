// Turns the street that a player's naps have made into a puzzle for a friend.
import ./puzzle_file { PuzzleFile, Unplayable, max_lots }
import ./rules { Puzzle }
import ./session { Session }
import ./street

pub type UnfitStreet = nothing_open | too_long(last_shop: Size) | unplayable(Unplayable)

// Fails if today's street is an UnfitStreet.
pub fn make(played: Session, new_title: Text? = none) -> PuzzleFile {
  goal = street.as_goal(played.game)
  if goal.is_empty() { fail UnfitStreet.nothing_open }
  if goal.size > max_lots { fail UnfitStreet.too_long(goal.size) }

  page = played.page
  file = PuzzleFile {
    title: new_title else page.title,
    // Any other story was about the old goal.
    story: if page.puzzle.is_draft() { page.story } else { none },
    puzzle: Puzzle { ..page.puzzle, goal },
  }

  // The naps may have ended away from home, been too many, or left the street as it began. So the
  // file is judged just as it will be when the friend opens it.
  _ = file.page() catch reason { fail UnfitStreet.unplayable(reason) }
  file
}
