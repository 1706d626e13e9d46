// The puzzles, easiest first.
import ./cast { Family, Sign, Trade }
import ./pages { Page }
import ./rules { Puzzle }

// The book's pars are written down to save working them out on every run, and a test checks them.
pub data Level { par: Size, page: Page } where not page.puzzle.is_draft()

fn shop(family: Family, trade: Trade) -> Sign? { Sign { family, trade } }

pub const levels: List<Level> = [
  Level {
    par: 2,
    page: Page {
      title: "There and Back",
      story: "It's raining, it's been a long day, and that fleece looks very soft.",
      puzzle: Puzzle {
        first: 18,
        last: 21,
        passengers: [:beau, :mabel, :colin, :dot],
        goal: [shop(:dot, :music_hall), shop(:beau, :barber)],
      },
    },
  },
  Level {
    par: 3,
    page: Page {
      title: "The Family Shoulder",
      story: "You have ruined one man's evening. His descendants are just as polite.",
      puzzle: Puzzle {
        first: 19,
        last: 21,
        passengers: [:mabel, :spike, :colin],
        goal: [shop(:colin, :bathhouse), shop(:mabel, :oracle)],
      },
    },
  },
  Level {
    par: 4,
    page: Page {
      title: "Tomorrow's Problem",
      story: "Every pillow opens a shop. But a shop in the future is nobody's business yet.",
      puzzle: Puzzle {
        first: 18,
        last: 23,
        passengers: [:beau, :mabel, :spike, :colin, :vega, :bolt],
        goal: [shop(:vega, :pie_shop), shop(:spike, :ironmonger)],
      },
    },
  },
  Level {
    par: 4,
    page: Page {
      title: "A Second Branch",
      story: "The pirates have held No. 1 since 1650, and feel ready to expand.",
      puzzle: Puzzle {
        first: 17,
        last: 22,
        passengers: [:beau, :mabel, :dot, :priya, :vega],
        shopkeepers: [:grace],
        goal: [shop(:grace, :music_hall), shop(:grace, :barber)],
      },
    },
  },
  Level {
    par: 6,
    page: Page {
      title: "Mind the Gap",
      story: "Two tea rooms, and the council won't have them sharing a wall.",
      puzzle: Puzzle {
        first: 14,
        last: 23,
        passengers: [:beau, :mabel, :spike, :colin, :dot, :priya, :bolt],
        shopkeepers: [:quill],
        goal: [shop(:quill, :tea_room), none, shop(:bolt, :tea_room)],
      },
    },
  },
  Level {
    par: 6,
    page: Page {
      title: "Mind Your Grandmother",
      story: "Once you've slept on someone, you must let their ancestors be.",
      puzzle: Puzzle {
        first: 15,
        last: 21,
        passengers: [:grace, :beau, :spike, :colin, :dot, :priya],
        shopkeepers: [:pip],
        goal: [
          shop(:priya, :oracle),
          shop(:beau, :barber),
          shop(:pip, :bathhouse),
          shop(:grace, :pie_shop),
        ],
      },
    },
  },
  Level {
    par: 7,
    page: Page {
      title: "By Royal Appointment",
      story: "Her Majesty would like the whole street, and would rather not be asked how.",
      puzzle: Puzzle {
        first: 16,
        last: 23,
        passengers: [:grace, :mabel, :colin, :priya, :vega, :bolt],
        shopkeepers: [:bess],
        goal: [shop(:bess, :smithy), shop(:bess, :launderette), shop(:bess, :tea_room)],
      },
    },
  },
  Level {
    par: 8,
    page: Page {
      title: "Wool and Armour",
      story: "The monk has taken a vow of silence. The knight simply doesn't like to say.",
      puzzle: Puzzle {
        first: 12,
        last: 22,
        passengers: [:odo, :giles, :pip, :bess, :grace, :beau, :colin, :dot],
        shopkeepers: [:quill],
        goal: [
          shop(:giles, :barber),
          shop(:dot, :music_hall),
          shop(:quill, :pawnshop),
          shop(:pip, :smithy),
          shop(:odo, :pie_shop),
        ],
      },
    },
  },
  Level {
    par: 10,
    page: Page {
      title: "The Last Tram to Valhalla",
      story: "All you ever wanted was a hot pie while your washing goes round.",
      puzzle: Puzzle {
        first: 11,
        last: 22,
        passengers: [:astrid, :odo, :giles, :quill, :beau, :spike, :priya, :vega],
        shopkeepers: [:pip],
        goal: [
          shop(:odo, :smithy),
          shop(:priya, :pawnshop),
          shop(:pip, :oracle),
          shop(:vega, :pie_shop),
          shop(:astrid, :launderette),
        ],
      },
    },
  },
]
