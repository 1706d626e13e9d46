// The driver: it reads the command line, and prints or saves what the other modules make.
import cli
import io
import system
import ./dare { UnfitStreet }
import ./inventor
import ./pars { Unplayable, max_par }
import ./picture/picture
import ./prose { BadTitle }
import ./puzzle_file { Fault }
import ./session { Mistake, Session }
import ./solver
import ./words

// Too Polite to Move: doze on strangers' shoulders, and strand them in other centuries.
//
// A puzzle is a number from `polite list`, or a file's name.
//
// A nap is a tram and a shoulder, such as in:dot (back in time) or out:colin2 (forward, on Colin
// II). Give all of your naps each time. Start with `polite play 1`.
type Command =
  | rules   // explain the game
  | list    // list the puzzles
  | trades  // show how family businesses change
  | cast    // list the people who can be in a puzzle
  // take these naps, and draw what came of them
  | play(puzzle: cli.Setting, naps: List<Text>, Drawing)
  | hint(puzzle: cli.Setting, naps: List<Text>, Search)   // suggest the next nap
  | solve(puzzle: cli.Setting, naps: List<Text>, Search)  // finish in the fewest naps
  | invent(seed: inventor.Seed, Difficulty)               // print a new puzzle file
  // print a puzzle file that wants the street these naps make
  | dare(puzzle: cli.Setting, naps: List<Text>, Naming)

data Drawing {
  out: cli.File?,  // where to save the picture, in place of street.svg
}

data Search {
  within: u8 = usual_lookahead,  // look this many naps ahead
}

data Difficulty {
  par: inventor.Par = 5,  // the fewest naps that will finish it
}

data Naming {
  title: cli.AnyText?,  // what to call it, in place of the old puzzle's title
}

type OutOfSight { within: u8 }
type Misuse = advice_on_draft | picture_over_puzzle

table ExitCode | number: u8 {
  refused      | 1
  mistyped     | 2
  io_failed    | 3
}

// How many naps `hint` and `solve` look ahead unless they're told otherwise. It follows `max_par`,
// so that they see a finish from the start of any puzzle. Opening a file may already search this
// far, so only a longer search is warned of.
const usual_lookahead = max_par

// A file is read whole, so without this an endless one would use up all of memory.
const max_file_bytes = 64 * 1024 * 1024

Command is cli.Cli
Drawing is cli.Cli { out as "-o --out FILE" }
Difficulty is cli.Cli { par as "--par N" }
Naming is cli.Cli { title as "--title TEXT" }
Search is cli.Cli { within as "--within N" }

// An integer of any size means the book, and anything else names a file.
fn file_named(puzzle: cli.Setting) -> Path? {
  text = puzzle.text()
  digits = text.strip_prefix("-") else text.trim_prefix("+")
  if not digits.is_empty() and digits.bytes.all(byte => byte.is_digit()) { return none }

  path: Path = "{puzzle.setting()}"
  path
}

// The puzzle is judged before any of the naps are.
fn open(puzzle: cli.Setting, naps: [Text], allows_draft: Bool) -> Session {
  claim if succeeds { Session.new returned _ or Session.of_page returned _ }
  claim if succeeds and io.read called { result.number is none }

  path = file_named(puzzle) else {
    number = puzzle.text().to_int() else fail Mistake.no_such_puzzle(puzzle.text())
    return Session(number, naps)
  }

  page = puzzle_file.read(io.read(path, max_file_bytes))
  if page.puzzle.is_draft() and not allows_draft { fail Misuse.advice_on_draft }

  Session.of_page(page, naps)
}

// An argument holds each byte that isn't UTF-8 as a private-use character. Going back to the bytes
// gets such a title refused for not being UTF-8, and not for a character that nobody typed.
fn read_title(typed: cli.AnyText) -> Text { prose.read_title(system.raw_name_bytes(typed.text())) }

fn advise(played: Session, search: Search) -> solver.Advice {
  // The book's puzzles are quick at any limit.
  if played.number is none and search.within > usual_lookahead {
    Log.line(words.long_search_warning(usual_lookahead))
  }

  solver.advise(played.start(), played.naps, search.within)
    else fail OutOfSight { within: search.within }
}

fn run(command: Command) {
  // A refused nap leaves the last picture as it was.
  claim before io.save_or_print(_, _) { open returned _ }
  claim never uses files except [io.read, io.is_same_file, io.save_or_print]

  // A dare saves no picture, and changes no file.
  claim if command is :dare(_, _, _) { io.save_or_print never called }

  // A search of a file that looks more than 12 naps ahead never begins in silence.
  claim before solver.advise(_, _, max_naps) {
    if io.read called and max_naps > 12 { Log.line called }
  }

  match command {
    :rules => io.write_stdout(words.how_to_play)
    :list => io.write_stdout(words.contents())
    :trades => io.write_stdout(words.trade_guide())
    :cast => io.write_stdout(words.cast_list())
    :play(puzzle, naps, drawing) => {
      played = open(puzzle, naps, allows_draft: true)
      path: Path = if drawing.out is some(file) { file.path() } else { "street.svg" }
      if file_named(puzzle) is some(source) and io.is_same_file(source, path) {
        fail Misuse.picture_over_puzzle
      }

      io.save_or_print(path, add => add(picture.draw(played)))
      io.write_stdout(words.position(played))
      Log.line(words.picture_saved(path))
    }
    :hint(puzzle, naps, search) => {
      played = open(puzzle, naps, allows_draft: false)
      io.write_stdout(words.hint(played, advise(played, search), search.within))
    }
    :solve(puzzle, naps, search) => {
      played = open(puzzle, naps, allows_draft: false)
      io.write_stdout(words.solution(played, advise(played, search), search.within))
    }
    :invent(seed, difficulty) =>
      io.write_stdout(puzzle_file.write(inventor.invent(seed, difficulty.par)))
    :dare(puzzle, naps, naming) => {
      title = naming.title.map(read_title)
      played = open(puzzle, naps, allows_draft: true)
      io.write_stdout(puzzle_file.write(dare.make(played, title)))
    }
  }
}

// A message may repeat what was typed or read, so it's escaped to keep it to one harmless line. It
// would be put in quotes without `unquoted_line`.
fn complain(code: ExitCode, message: Str) -> u8 {
  io.report(code.number, "polite: {system.unquoted_line(message)}")
}

fn main() -> u8 {
  command = cli.read<Command>("polite") catch e { return cli.report(e) }
  run(command) catch e {
    return match e {
      Mistake(mistake) => {
        code: ExitCode = if mistake is :refused(_, _, _) { :refused } else { :mistyped }
        complain(code, words.complaint(mistake))
      }
      Unplayable(reason) => complain(:refused, words.unplayable(reason))
      UnfitStreet(reason) => complain(:refused, words.no_dare(reason))
      OutOfSight(limit) => complain(:refused, words.out_of_sight(limit.within))
      Fault(fault) => complain(:mistyped, words.file_fault(fault))
      BadTitle(title) => complain(:mistyped, words.bad_title(title))
      Misuse(:advice_on_draft) => complain(:mistyped, words.advice_on_draft)
      Misuse(:picture_over_puzzle) => complain(:mistyped, words.picture_over_puzzle)
      io.Error(reason) => complain(:io_failed, "{reason}")
    }
  }

  0
}
