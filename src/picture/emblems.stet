// Each trade's and each family's colour and picture in neon.
import /src/cast { Family, Trade }

pub data Emblem { colour: Text, outline: Text }

const pink = "#ff4fa3"
const red = "#ff5147"
const orange = "#ff9433"
const yellow = "#ffdc3d"
const lime = "#a4f53b"
const green = "#35f59a"
const cyan = "#2fe3ff"
const blue = "#5c9dff"
const violet = "#b877ff"

fn emblem(colour: Str, outline: Str) -> Emblem { Emblem { colour, outline } }

fn ring(x: Int, y: Int, radius: Int) -> Text {
  "M{x - radius} {y}a{radius} {radius} 0 1 0 {2 * radius} 0a{radius} {radius} 0 1 0 {-2 * radius} 0"
}

// What's in the shop window, in a square of 48.
pub fn of_trade(trade: Trade) -> Emblem {
  match trade {
    :smithy => emblem(
      orange,
      "M2 17H46Q42 27 31 27V35L39 44H13L21 35V27Q7 27 2 17ZM19 11L15 4M26 10V1M33 11L39 4",
    )
    :ironmonger => emblem(yellow, "{ring(11, 24, 10)}{ring(9, 24, 3)}M21 24H47V34M39 24V32")
    :launderette => emblem(cyan, "M6 2H42V46H6ZM6 11H42{ring(24, 29, 12)}M13 30q5.5 -6 11 0t11 0")
    :bathhouse => emblem(
      blue,
      "M1 26H47M4 26Q4 41 16 41H32Q44 41 44 26M13 41L11 46M35 41L37 46M8 26V8Q8 2 14 2T20 9{ring(28, 18, 4)}{ring(38, 11, 3)}",
    )
    :tea_room => emblem(
      green,
      "M7 21H35V27A14 14 0 0 1 7 27ZM35 23H39A6 6 0 0 1 33 35M3 46H39M16 15q-4 -4 0 -7t0 -7M26 15q-4 -4 0 -7t0 -7",
    )
    :oracle => emblem(
      violet,
      "{ring(24, 20, 18)}M13 35L9 46H39L35 35M12 20Q24 8 36 20Q24 32 12 20Z{ring(24, 20, 2)}",
    )
    :bookie => emblem(lime, "M6 4H17C6 26 15 35 24 35S42 26 31 4H42C52 32 38 46 24 46S-4 32 6 4Z")
    :pawnshop => emblem(
      yellow,
      "M3 3H45M9 3V14M24 3V29M39 3V14{ring(9, 22, 8)}{ring(24, 37, 8)}{ring(39, 22, 8)}",
    )
    :music_hall => emblem(pink, "M17 39V9L43 2V33M17 17L43 10{ring(10, 39, 7)}{ring(36, 33, 7)}")
    :barber => emblem(red, "M17 33L37 2M31 33L11 2{ring(13, 39, 7)}{ring(35, 39, 7)}")
    :pie_shop => emblem(
      orange,
      "M1 32Q24 8 47 32ZM5 32L10 45H38L43 32M15 15q-4 -3 0 -6t0 -6M24 13q-4 -3 0 -6t0 -6M33 15q-4 -3 0 -6t0 -6",
    )
    :dentist => emblem(
      cyan,
      "M24 7C6 -4 2 14 10 25C11 52 20 50 21 34Q24 28 27 34C28 50 37 52 38 25C46 14 42 -4 24 7Z",
    )
  }
}

// A head at the origin, with a radius of 10, in the hat that the family has never given up.
pub fn of_family(family: Family) -> Emblem {
  chin = "M-10 -3A10.4 10.4 0 1 0 10 -3"
  match family {
    :astrid => emblem(
      orange,
      "{chin}M-11 -3A11 11 0 0 1 11 -3ZM-10 -7Q-22 -9 -18 -24Q-15 -14 -7 -12M10 -7Q22 -9 18 -24Q15 -14 7 -12M-10 4L-13 15M10 4L13 15",
    )
    :odo => emblem(
      yellow,
      "{ring(0, 1, 8)}M-15 13Q-17 -9 0 -16Q17 -9 15 13M-9 -22a9 3 0 1 0 18 0a9 3 0 1 0 -18 0",
    )
    :giles => emblem(blue, "M-10 11V-9Q0 -14 10 -9V11ZM-6 -2H6M0 -2V7M0 -12Q2 -26 16 -19")
    :quill => emblem(
      lime,
      "M-17 -8H17M-9 -8V-19H9V-8M-9 -8Q-13 10 4 10Q16 8 25 13Q20 0 9 -3V-8{ring(2, -2, 2)}",
    )
    :pip => emblem(
      pink,
      "{chin}M-10 -3Q-12 -15 -21 -9Q-15 -24 -4 -12L0 -25L4 -12Q15 -24 21 -9Q12 -15 10 -3Z",
    )
    :bess => emblem(
      violet,
      "{chin}M-10 -4L-14 -21L-6 -13L0 -24L6 -13L14 -21L10 -4ZM-16 10l4 5l4 -3l4 4l4 -3l4 3l4 -4l4 3l4 -5",
    )
    :grace => emblem(
      red,
      "{chin}M-21 -4Q-12 -7 -10 -15Q0 -24 10 -15Q12 -7 21 -4ZM-3 -15L3 -9M3 -15L-3 -9{ring(4, 1, 2)}",
    )
    :beau => emblem(green, "{chin}M-16 -7Q0 -2 16 -7M-8 -6L-10 -25H10L8 -6M-7 11V17L7 11V17Z")
    :mabel => emblem(violet, "{ring(0, 0, 10)}{ring(0, -16, 6)}{ring(-4, 0, 3)}{ring(4, 0, 3)}")
    :spike => emblem(
      lime,
      "{ring(0, 0, 10)}M-10 -3L-20 -12L-8 -8L-12 -22L-3 -11L0 -26L3 -11L12 -22L8 -8L20 -12L10 -3",
    )
    :colin => emblem(blue, "{chin}M-16 -6Q0 -1 16 -6M-10 -5V-9A10 10 0 0 1 10 -9V-5M-4 4Q0 1 4 4")
    :dot => emblem(
      yellow,
      "{chin}M-22 -2Q0 -13 22 -2M-9 -7Q-9 -18 0 -18T9 -7M-7 0H7M-6 0v2h4v-2M2 0v2h4v-2",
    )
    :priya => emblem(green, "{chin}M-19 -13L0 -21L19 -13L0 -6ZM-10 -9V-3M10 -9V-3M19 -13V0")
    :vega => emblem(cyan, "{ring(0, -2, 15)}M-9 -7H9Q11 6 0 6T-9 -7M10 -13L16 -23")
    :bolt => emblem(
      red,
      "M-12 -11H12V11H-12ZM0 -11V-18{ring(0, -21, 3)}{ring(-5, -3, 2)}{ring(5, -3, 2)}M-5 6H5",
    )
  }
}
