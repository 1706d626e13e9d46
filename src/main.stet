// The driver: it reads the command line, and prints or saves what the other modules make.
import cli
import io
import system
import ./picture/picture
import ./session { Mistake, Session }
import ./solver
import ./words

// Too Polite to Move: doze on strangers' shoulders, and strand them in other centuries.
//
// A nap is a tram and a shoulder, such as in:dot (back in time) or out:colin2 (forward, on Colin
// II). Give all of your naps each time. Start with `polite play 1`.
type Command =
  | rules                                         // explain the game
  | list                                          // list the puzzles
  | trades                                        // show how family businesses change
  | cast                                          // list the people who can be in a puzzle
  | play(puzzle: Int, naps: List<Text>, Drawing)  // take these naps, and draw what came of them
  | hint(puzzle: Int, naps: List<Text>, Search)   // suggest the next nap
  | solve(puzzle: Int, naps: List<Text>, Search)  // finish in the fewest naps

data Drawing {
  out: cli.File?,  // where to save the picture, in place of street.svg
}

data Search {
  within: u8 = 12,  // look this many naps ahead
}

type OutOfSight { within: u8 }

Command is cli.Cli
Drawing is cli.Cli { out as "-o --out FILE" }
Search is cli.Cli { within as "--within N" }

fn advise(played: Session, search: Search) -> solver.Advice {
  solver.advise(played.start(), played.naps, search.within)
    else fail OutOfSight { within: search.within }
}

fn run(command: Command) {
  // A refused nap leaves the last picture as it was.
  claim before io.save_or_print(_, _) { Session.new returned _ }
  claim never uses files except [io.save_or_print]

  match command {
    :rules => io.write_stdout(words.how_to_play)
    :list => io.write_stdout(words.contents())
    :trades => io.write_stdout(words.trade_guide())
    :cast => io.write_stdout(words.cast_list())
    :play(puzzle, naps, drawing) => {
      played = Session(puzzle, naps)
      path: Path = if drawing.out is some(file) { file.path() } else { "street.svg" }
      io.save_or_print(path, add => add(picture.draw(played)))
      io.write_stdout(words.position(played))
      Log.line("The picture is in {path}")
    }
    :hint(puzzle, naps, search) => {
      played = Session(puzzle, naps)
      io.write_stdout(words.hint(played, advise(played, search), search.within))
    }
    :solve(puzzle, naps, search) => {
      played = Session(puzzle, naps)
      io.write_stdout(words.solution(played, advise(played, search), search.within))
    }
  }
}

fn main() -> u8 {
  command = cli.read<Command>("polite") catch e { return cli.report(e) }
  run(command) catch e {
    return match e {
      Mistake(mistake) => {
        code: u8 = if mistake is :refused(_, _, _) { 1 } else { 2 }
        io.report(code, "polite: {system.unquoted_line(words.complaint(mistake))}")
      }
      OutOfSight(limit) =>
        io.report(1, "polite: there's no way to finish with --within {limit.within}")
      io.Error(reason) => io.report(3, "polite: {reason}")
    }
  }

  0
}
