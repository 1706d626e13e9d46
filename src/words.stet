// What the game says to the player. Three things are worded elsewhere: the help comes from
// main.stet's comments, the picture has its own lettering, and what's wrong with a file or a title
// is said beside the rule that it breaks.
import unicode
import ./book
import ./cast { Century, Family, Person, Sign, Trade, present }
import ./dare { UnfitStreet }
import ./names { ordinal }
import ./notation
import ./pars { Unplayable, max_par }
import ./prose { BadTitle }
import ./puzzle_file { Fault, max_lots }
import ./rules { Direction, Game, Nap, Refusal }
import ./session { Mistake, Session }
import ./solver { Advice }
import ./street

pub fn contents() -> Text {
  var lines = ""
  for index, level in book.levels {
    page = level.page
    span = "{ordinal(page.puzzle.first)} to {ordinal(page.puzzle.last)} century"
    lines.add("{index + 1}. {page.title.pad_end(27)}{span}, par {level.par}\n")
  }

  lines
}

pub const how_to_play = """
  Doze on a stranger's shoulder and they're too polite to move, so they come with you to whichever
  century you wake in. Each puzzle asks for a present-day street, with you back home in the 21st.

  - in:dot is a nap on Dot, on an inbound tram, which sleeps back. out:dot sleeps forward.
  - A softer shoulder is a longer nap: armour is good for 1 century, and a monk's wool for 3. The
    conductor wakes you at the end of the line.
  - Your pillow gets off for good, and opens a shop at the lowest number that's to let.
  - In each later century an heir keeps that shop, changes its trade, and rides the tram. Dot's
    child is Dot II, whom you type as dot2. `polite trades` shows what each trade becomes.
  - Carry an heir off, and their shop says "back in 5 minutes" until the century ends. Then it's to
    let. They start again wherever you leave them, in the trade that they know.
  - A nap is forbidden if it would erase someone you've already moved, so let their ancestors be.

  Give all of your naps each time, as in `polite play 1 in:dot`. To take one back, leave it off.

  """

pub fn trade_guide() -> Text {
  var guide = "Each generation changes the family business, and dresses for it.\n\n"
  for trade in Trade.all {
    shoulder = "{trade.cloth.label} ({trade.cloth.softness})"
    next = "becomes {trade.after(1).label}: {trade.excuse}"
    guide.add("  {trade.label.pad_end(13)}{shoulder.pad_end(15)}{next}\n")
  }

  guide
}

pub fn cast_list() -> Text {
  var rows: List<List<Text>> = [["Name", "Kind", "Century", "Softness", "First trade"]]
  for family in Family.all {
    rows.push([
      family.first_name,
      family.kind,
      ordinal(family.century),
      "{family.cloth.softness}",
      family.trade.label,
    ])
  }

  unicode.format_table(rows, [])
}

// The whole position: what has happened, history as it now stands, and what can be done next.
pub fn position(played: Session) -> Text {
  sections = [
    heading(played),
    diary(played),
    history(played.game),
    checklist(played.game),
    prospects(played),
  ]
  sections.filter(section => not section.is_empty()).join("\n")
}

fn heading(played: Session) -> Text {
  page = played.page
  label = if played.number is some(number) { "{number}. " } else { "" }
  target = if played.par is some(par) { " (par {par})" } else { "" }
  blurb = if page.story is some(story) { "{story}\n" } else { "" }
  "{label}{page.title}{target}\n{blurb}"
}

fn diary(played: Session) -> Text {
  var lines = "", game = played.start()
  for index, nap in played.naps {
    lines.add("Nap {index + 1}: {story_of(game, nap)}\n")
    game = game.after(nap)  // allow(slow-guard): this runs once for each nap that was typed.
  }

  lines
}

fn story_of(game: Game, nap: Nap) -> Text {
  century = ordinal(game.destination(nap))
  shop = names.with_article(names.shop(nap.pillow.sign()))
  "{names.person(nap.pillow)}, too polite to move, is left in the {century} century and opens {shop}."
}

fn history(game: Game) -> Text {
  var lines = "Century   Shoulders on the tram (centuries of sleep), and the street\n"
  for century in game.puzzle.first..=game.puzzle.last {
    label = if century == game.here { "{ordinal(century)} YOU" } else { ordinal(century) }
    aboard = game.passengers(century).map(shoulder)
    lines.add(
      "  {label.pad_end(10)}{if aboard.is_empty() { "nobody" } else { aboard.join(", ") }}\n"
    )

    var fronts = List<Text>()
    for at, lot in street.lots(game, century) { fronts.push("[{at + 1} {names.lot(lot)}]") }
    if not fronts.is_empty() { lines.add("            {fronts.join(" ")}\n") }
  }

  lines
}

fn shoulder(person: Person) -> Text { "{names.person(person)} ({person.cloth().softness})" }

fn checklist(game: Game) -> Text {
  if game.puzzle.is_draft() { return "" }

  var lines = "Wanted in the {ordinal(present)} century, with you back home:\n"
  lots = street.lots(game, present)
  for at in 0..max(lots.size, game.puzzle.goal.size) {
    wanted = street.wanted_at(game.puzzle.goal, at)
    found = street.sign_at(lots, at)
    if wanted == found and at >= game.puzzle.goal.size { continue }

    verdict = if wanted == found { "yes" } else { "no, {names.wanted(found)}" }
    lines.add("  No. {at + 1}  {names.wanted(wanted).pad_end(27)}{verdict}\n")
  }

  lines
}

fn prospects(played: Session) -> Text {
  game = played.game
  if played.par is some(par) and street.is_won(game) {
    score = if played.naps.size == par { "That's par." } else { "Par is {par}." }

    return "You're home, and the street is just right, in {played.naps.size.with_noun("nap", "naps")}. {score}\n"
  }

  var lines = "You're in the {ordinal(game.here)} century.\n"
  for pillow in game.passengers(game.here) {
    lines.add(
      "{names.person(pillow)}, {names.with_article(pillow.family.kind)} in {pillow.cloth().label}:\n"
    )
    for direction in Direction.all {
      nap = Nap { pillow, direction }
      outcome = if game.refusal(nap) is some(reason) {
        refusal(reason)
      } else {
        forecast(game, nap)
      }

      lines.add("  {notation.write(nap).pad_end(12)} {outcome}\n")
    }
  }

  if game.allowed_naps().is_empty() {
    if played.naps.is_empty() {
      // Only a draft can begin like this, since any other puzzle has a finish.
      lines.add("There's no first nap to take. Change the draft's passengers or its line.\n")
    } else {
      lines.add("There's no shoulder left to sleep on. Take back a nap.\n")
    }
  }

  lines
}

fn forecast(game: Game, nap: Nap) -> Text {
  century = ordinal(game.destination(nap))
  sign = street.forecast(game, nap) else return "to the {century}, too late to open a shop today"
  "to the {century}, for {names.with_article(names.shop(sign))} today"
}

fn refusal(reason: Refusal) -> Text {
  match reason {
    :not_aboard => "nobody of that name is on this tram"
    :no_tram => "no tram: this is the end of the line"
    :erases(victim) => "forbidden: it would erase {names.person(victim)}, whom you've already moved"
  }
}

pub fn hint(played: Session, advice: Advice, max_naps: Size) -> Text {
  next = advice.route.first() else return "{retreat(played, advice, max_naps)}{nothing_to_do}"

  game = played.start().after_all(played.naps[..advice.kept])
  remaining = advice.route.size.with_noun("nap", "naps")
  "{retreat(played, advice, max_naps)}Try {notation.write(next)}, {forecast(game, next)}. You can finish in {remaining}, counting that one.\n"
}

pub fn solution(played: Session, advice: Advice, max_naps: Size) -> Text {
  if advice.route.is_empty() { return "{retreat(played, advice, max_naps)}{nothing_to_do}" }

  "{retreat(played, advice, max_naps)}Fewest naps: {advice.route.size}\n{notation.write_all(advice.route)}\n"
}

const nothing_to_do = "You're home, and the street is just right.\n"

// Says which naps to take back, if any.
fn retreat(played: Session, advice: Advice, max_naps: Size) -> Text {
  undone = played.naps[advice.kept..]
  if undone.is_empty() { return "" }

  "There's no way to finish from here within {max_naps.with_noun("nap", "naps")}. Take back {notation.write_all(undone)}.\n"
}

pub fn picture_saved(path: Path) -> LogLine { "The picture is in {path}" }

pub fn long_search_warning(usual_naps: Size) -> LogLine {
  "Looking more than {usual_naps} naps ahead can take minutes or longer. Ctrl-C stops it."
}

// The rest say why a command failed.

pub fn complaint(mistake: Mistake) -> Text {
  match mistake {
    :no_such_puzzle(number) => "there's no puzzle {number}: choose from 1 to {book.levels.size}"
    :not_a_nap(at, word) => "nap {at}, {word}: write a nap like in:dot or out:colin2"
    :refused(at, nap, reason) => "nap {at}, {notation.write(nap)}, from the {ordinal(nap.pillow.born)} century: {refusal(reason)}"
  }
}

pub fn file_fault(fault: Fault) -> Text {
  match fault {
    :missing(field) => "the puzzle has no {field.name} field"
    :at(line, word, problem) => {
      // A file that isn't a puzzle at all may be one enormous word.
      start = word.first_bytes(500)
      "line {line}, {start}{if start == word { "" } else { "..." }}: {problem}"
    }
  }
}

pub fn bad_title(title: BadTitle) -> Text { "--title: {title.problem}" }

pub fn unplayable(reason: Unplayable) -> Text {
  match reason {
    :already_won => "this puzzle is already won, before any nap"
    :no_finish => "there's no way to finish within {max_par} naps"
  }
}

pub fn no_dare(reason: UnfitStreet) -> Text {
  match reason {
    :nothing_open =>
      "nothing is open in the {ordinal(present)} century, so there's no street to want"
    :too_long(last_shop) =>
      "a shop is open at No. {last_shop}, and a puzzle can't want one beyond No. {max_lots}"
    :unplayable(:already_won) =>
      "the puzzle begins with this street, so your friend would already have won"
    :unplayable(:no_finish) =>
      "your friend would have no way to finish at home with this street within {max_par} naps"
  }
}

pub fn out_of_sight(max_naps: Size) -> Text { "there's no way to finish with --within {max_naps}" }

pub const advice_on_draft = "this is a draft, with no wanted street to aim for"
pub const picture_over_puzzle = "the picture would replace the puzzle: choose another file with -o"
