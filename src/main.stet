// The driver: it reads the command line, and prints or saves what the other modules make.
import cli
import io
import ./words

// Too Polite to Move: doze on strangers' shoulders, and strand them in other centuries.
type Command =
  | list    // list the puzzles
  | trades  // show how family businesses change

Command is cli.Cli

fn run(command: Command) {
  match command {
    :list => io.write_stdout(words.contents())
    :trades => io.write_stdout(words.trade_guide())
  }
}

fn main() -> u8 {
  command = cli.read<Command>("polite") catch e { return cli.report(e) }
  run(command) catch e { return io.report(3, "polite: {e}") }
  0
}
