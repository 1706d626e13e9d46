// The driver: it reads the command line, and prints or saves what the other modules make.
import cli
import io
import system
import ./session { Mistake, Session }
import ./words

// Too Polite to Move: doze on strangers' shoulders, and strand them in other centuries.
//
// A nap is a tram and a shoulder, such as in:dot (back in time) or out:colin2 (forward, on Colin
// II). Give all of your naps each time. Start with `polite play 1`.
type Command =
  | list                                 // list the puzzles
  | trades                               // show how family businesses change
  | play(puzzle: Int, naps: List<Text>)  // take these naps, and see what came of them

Command is cli.Cli

fn run(command: Command) {
  match command {
    :list => io.write_stdout(words.contents())
    :trades => io.write_stdout(words.trade_guide())
    :play(puzzle, naps) => io.write_stdout(words.position(Session(puzzle, naps)))
  }
}

fn main() -> u8 {
  command = cli.read<Command>("polite") catch e { return cli.report(e) }
  run(command) catch e {
    return match e {
      Mistake(mistake) => {
        code: u8 = if mistake is :refused(_, _, _) { 1 } else { 2 }
        io.report(code, "polite: {system.unquoted_line(words.complaint(mistake))}")
      }
      io.Error(reason) => io.report(3, "polite: {reason}")
    }
  }

  0
}
