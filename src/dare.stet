// Turns the street that a player's naps have made into a puzzle for a friend.
import ./cast { Century, present }
import ./pages { Page }
import ./pars { Unplayable }
import ./puzzle_file { max_lots }
import ./rules { Game, Puzzle }
import ./session { Session }
import ./solver { can_win }
import ./street { sign_at, wanted_at }

pub type UnfitStreet = nothing_open | too_long(last_shop: Size) | unplayable(Unplayable)

// Fails if today's street is an UnfitStreet.
pub fn make(played: Session, new_title: Text? = none) -> Page {
  spec today = street.lots(played.game, present)
  spec start = Game(Puzzle { ..played.page.puzzle, goal: street.as_goal(played.game) })

  // It wants exactly the street that the naps made, and the rest of the puzzle is the old one's.
  claim if succeeds {
    every at: Size { wanted_at(result.puzzle.goal, at) == sign_at(today, at) }
  }

  claim if succeeds {
    result.puzzle == start.puzzle and 1 <= result.puzzle.goal.size <= 6
  }

  // The friend has something to do, and can do it.
  claim if succeeds {
    can_win(Game(result.puzzle), 12) and not can_win(Game(result.puzzle), 0)
  }

  // No other street is refused.
  claim if fails UnfitStreet.nothing_open {
    every at: Size { sign_at(today, at) is none }
  }

  claim if fails UnfitStreet.too_long(number) {
    number > 6 and sign_at(today, number - 1) is not none
  }

  claim if fails UnfitStreet.unplayable(:already_won) { can_win(start, 0) }
  claim if fails UnfitStreet.unplayable(:no_finish) { not can_win(start, 12) }

  goal = street.as_goal(played.game)
  if goal.is_empty() { fail UnfitStreet.nothing_open }
  if goal.size > max_lots { fail UnfitStreet.too_long(goal.size) }

  page = played.page
  dared = Page {
    title: new_title else page.title,
    // Any other story was about the old goal.
    story: if page.puzzle.is_draft() { page.story } else { none },
    puzzle: Puzzle { ..page.puzzle, goal },
  }

  // The naps may have ended away from home, been too many, or left the street as it began. So the
  // puzzle is judged just as it will be when the friend opens it.
  _ = pars.work_out(dared.puzzle) catch reason { fail UnfitStreet.unplayable(reason) }
  dared
}

pub proof fn a_friend_begins_as_i_did(played: Session, new_title: Text?, century: Century) {
  claim if make(played, new_title) returns dared
      and Game(dared.puzzle) returns theirs
      and played.start() returns mine {
    theirs.passengers(century) == mine.passengers(century)
      and street.lots(theirs, century) == street.lots(mine, century)
  }
}
