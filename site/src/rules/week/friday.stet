// Nobody can sit still, so the valleys move during a roll.
import ../crumbs { patch }
import ../day { Lineup }
import ../move { Move }
import ../shows { Show, part }

pub const lineup = Lineup {
  theme: "Musical cushions",
  purse: [:quarter, :dime, :half, :nickel, :quarter, :dime, :half],
  goals: (90, 140),
  shows: listings,
}

const listings: List<Show> = [
  Show {
    title: "The top forty",
    advice: "Walt keeps changing cushions, and his valley goes too. An arrow gives you a second.",
    from: :left,
    seam: :right,
    parts: [part(:walt, 1, [:watch, :stretch]), part(:gran, 3, [:look_left, :doze])],
    move: Move { who: :walt, from: 1, to: 2 },
  },
  Show {
    title: "A dance contest",
    advice: "Pip is learning the steps, with chips. Follow her lead from a safe distance.",
    from: :right,
    seam: :left,
    parts: [part(:pip, 3, [:bounce, :watch]), part(:walt, 2, [:watch, :stretch])],
    crumbs: [patch((90.0, 234.0), (93.0, 120.0))],
    move: Move { who: :pip, from: 3, to: 1 },
  },
  Show {
    title: "The ballet",
    advice: "At last, everyone is sitting still. Unfortunately, they're also paying attention.",
    from: :left,
    seam: :right,
    parts: [
      part(:gran, 1, [:watch, :look_right, :stretch]),
      part(:pip, 2, [:watch, :look_left]),
      part(:walt, 3, [:look_left, :doze]),
    ],
    crumbs: [patch((86.0, 230.0), (93.0, 120.0))],
  },
  Show {
    title: "Sing along",
    advice: "Gran goes wherever she can read the words. Ride her valley before she takes it.",
    from: :right,
    seam: :left,
    parts: [part(:cat, 0, [:look_right, :watch]), part(:gran, 2, [:watch, :stretch])],
    crumbs: [patch((166.0, 234.0), (84.0, 120.0)), patch((86.0, 154.0), (84.0, 120.0))],
    move: Move { who: :gran, from: 2, to: 1 },
  },
  Show {
    title: "A brass band",
    advice: "The cat objects to the tuba, and is trying both ends of me.",
    from: :left,
    seam: :right,
    parts: [
      part(:cat, 0, [:watch, :look_left]),
      part(:gran, 1, [:watch, :stretch]),
      part(:walt, 2, [:watch, :doze]),
    ],
    crumbs: [patch((100.0, 234.0), (93.0, 120.0))],
    move: Move { who: :cat, from: 0, to: 3 },
  },
  Show {
    title: "Disco classics",
    advice: "Walt knows this one. I apologize in advance for the state of my springs.",
    from: :right,
    seam: :left,
    parts: [part(:pip, 1, [:watch, :look_right]), part(:walt, 3, [:bounce, :watch])],
    crumbs: [patch((88.0, 232.0), (93.0, 120.0))],
    move: Move { who: :walt, from: 3, to: 2 },
  },
  Show {
    title: "The last waltz",
    advice: "One, two, three, and Gran changes partners. Count yourself in.",
    from: :left,
    seam: :right,
    parts: [
      part(:walt, 0, [:look_right, :doze]),
      part(:gran, 1, [:watch, :look_right, :stretch]),
      part(:pip, 3, [:look_left, :watch]),
    ],
    crumbs: [patch((86.0, 160.0), (94.0, 120.0)), patch((166.0, 234.0), (78.0, 120.0))],
    move: Move { who: :gran, from: 1, to: 2 },
  },
]
