// The tram that waits in each century, with a window for each shoulder.
import markup
import /src/cast { Person }
import /src/names
import ./emblems
import ./neon { Pen }

const seat_width = 84
const left = 22
const roof = 338
const floor = 428
const min_seats = 2

pub fn draw(passengers: [Person], has_player: Bool, street_width: Int) -> Html {
  var seats = passengers.map(passenger)
  if has_player { seats.insert(0, player()) }

  var windows = List<Html>()
  seat_count = max(seats.size, min_seats)
  for at in 0..seat_count {
    rider: Html = if at < seats.size { seats[at] } else { "" }
    windows.push("""
      <g transform='translate({left + 16 + at * seat_width + seat_width / 2} {roof})'><rect x='-37' y='9' width='74' height='54' rx='9' fill='#0a0918'/>{rider}</g>
      """)
  }

  length = seat_count * seat_width + 32
  right = left + length
  (paint, trim) = if has_player { ("#8f1f45", "#ffe9b8") } else { ("#242a4a", "#4d5688") }
  """
    <path d='M0 {floor + 10}H{street_width}M0 {floor + 4}H{street_width}' stroke='#7d86b8' stroke-opacity='.3' stroke-width='1.5'/>
    <path d='M{left + 70} {roof}l-22 -13l22 -13m-14 0h28' fill='none' stroke='{trim}' stroke-width='2'/>
    <path d='M{left + 34} {floor}h.1m26 0h.1M{right - 60} {floor}h.1m26 0h.1' stroke='#3c4166' stroke-width='20'/>
    <rect x='{left}' y='{roof}' width='{length}' height='{floor - roof}' rx='18' fill='{paint}' stroke='{trim}' stroke-width='2'/>
    <path d='M{left + 8} {floor - 17}h.1M{right - 8} {floor - 17}h.1' stroke='#ffe9b8' stroke-width='7'/>
    {windows}
    """
}

// A z for each century of sleep that the shoulder is good for.
fn passenger(person: Person) -> Html {
  emblem = emblems.of_family(person.family)
  head = neon.outline(emblem.outline, -8, 41, 1.05, Pen { colour: emblem.colour, width: 2.0 })
  var snores = List<Html>()
  for at in 0..person.cloth().softness {
    snores.push(neon.text("z", 26, 51 - at * 12, 7, Pen {
      colour: "#cfd6ff",
      width: 1.2,
      is_lit: false,
    }))
  }

  "{head}{snores}{caption(names.person(person))}"
}

const sleeper = "M-12 0a12 12 0 1 0 24 0a12 12 0 1 0 -24 0M-8 -2q2.5 3 5 0M2 0q2.5 3 5 0M-3 6.5h3M-13 21Q-12 13 -4 12M6 11Q16 13 16 21"

fn player() -> Html {
  pen = Pen { colour: "#fff3d1", width: 1.8 }
  "{neon.outline(sleeper, -10, 39, 1.05, pen)}{neon.text("z", 12, 22, 7, pen)}{neon.text("z", 25, 14, 11, pen)}{caption("YOU")}"
}

fn caption(name: Str) -> Html {
  "<text class='rider' y='80' font-size='12' fill='#f0ecff'>{name}</text>"
}
