// The puzzles, easiest first.
import ./cast { Family, Sign, Trade }
import ./rules { Puzzle }

// `par` is the fewest naps that finish the puzzle. A draft has none.
pub data Page { title: Text, story: Text?, par: Size?, puzzle: Puzzle }

fn shop(family: Family, trade: Trade) -> Sign? { Sign { family, trade } }

pub const pages: List<Page> = [
  Page {
    title: "There and Back",
    story: "It's raining, it's been a long day, and that fleece looks very soft.",
    par: 2,
    puzzle: Puzzle {
      first: 18,
      last: 21,
      passengers: [:beau, :mabel, :colin, :dot],
      goal: [shop(:dot, :music_hall), shop(:beau, :barber)],
    },
  },
  Page {
    title: "The Family Shoulder",
    story: "You have ruined one man's evening. His descendants are just as polite.",
    par: 3,
    puzzle: Puzzle {
      first: 19,
      last: 21,
      passengers: [:mabel, :spike, :colin],
      goal: [shop(:colin, :bathhouse), shop(:mabel, :oracle)],
    },
  },
  Page {
    title: "Tomorrow's Problem",
    story: "Every pillow opens a shop. But a shop in the future is nobody's business yet.",
    par: 4,
    puzzle: Puzzle {
      first: 18,
      last: 23,
      passengers: [:beau, :mabel, :spike, :colin, :vega, :bolt],
      goal: [shop(:vega, :pie_shop), shop(:spike, :ironmonger)],
    },
  },
  Page {
    title: "A Second Branch",
    story: "The pirates have held No. 1 since 1650, and feel ready to expand.",
    par: 4,
    puzzle: Puzzle {
      first: 17,
      last: 22,
      passengers: [:beau, :mabel, :dot, :priya, :vega],
      shopkeepers: [:grace],
      goal: [shop(:grace, :music_hall), shop(:grace, :barber)],
    },
  },
  Page {
    title: "Mind the Gap",
    story: "Two tea rooms, and the council won't have them sharing a wall.",
    par: 6,
    puzzle: Puzzle {
      first: 14,
      last: 23,
      passengers: [:beau, :mabel, :spike, :colin, :dot, :priya, :bolt],
      shopkeepers: [:quill],
      goal: [shop(:quill, :tea_room), none, shop(:bolt, :tea_room)],
    },
  },
  Page {
    title: "Mind Your Grandmother",
    story: "Once you've slept on someone, you must let their ancestors be.",
    par: 6,
    puzzle: Puzzle {
      first: 15,
      last: 21,
      passengers: [:grace, :beau, :spike, :colin, :dot, :priya],
      shopkeepers: [:pip],
      goal: [
        shop(:priya, :oracle),
        shop(:beau, :barber),
        shop(:pip, :bathhouse),
        shop(:grace, :pie_shop),
      ],
    },
  },
  Page {
    title: "By Royal Appointment",
    story: "Her Majesty would like the whole street, and would rather not be asked how.",
    par: 7,
    puzzle: Puzzle {
      first: 16,
      last: 23,
      passengers: [:grace, :mabel, :colin, :priya, :vega, :bolt],
      shopkeepers: [:bess],
      goal: [shop(:bess, :smithy), shop(:bess, :launderette), shop(:bess, :tea_room)],
    },
  },
  Page {
    title: "Wool and Armour",
    story: "The monk has taken a vow of silence. The knight simply doesn't like to say.",
    par: 8,
    puzzle: Puzzle {
      first: 12,
      last: 22,
      passengers: [:odo, :giles, :pip, :bess, :grace, :beau, :colin, :dot],
      shopkeepers: [:quill],
      goal: [
        shop(:giles, :barber),
        shop(:dot, :music_hall),
        shop(:quill, :pawnshop),
        shop(:pip, :smithy),
        shop(:odo, :pie_shop),
      ],
    },
  },
  Page {
    title: "The Last Tram to Valhalla",
    story: "All you ever wanted was a hot pie while your washing goes round.",
    par: 10,
    puzzle: Puzzle {
      first: 11,
      last: 22,
      passengers: [:astrid, :odo, :giles, :quill, :beau, :spike, :priya, :vega],
      shopkeepers: [:pip],
      goal: [
        shop(:odo, :smithy),
        shop(:priya, :pawnshop),
        shop(:pip, :oracle),
        shop(:vega, :pie_shop),
        shop(:astrid, :launderette),
      ],
    },
  },
]
