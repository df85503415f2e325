// The coins are heavy and slow to swerve, and the crowd is wide awake.
import ../crumbs { patch }
import ../day { Lineup }
import ../move { Move }
import ../shows { Show, part }

pub const lineup = Lineup {
  theme: "Sports night, high stakes",
  purse: [:half, :quarter, :dollar, :dime, :half, :quarter, :dime, :quarter],
  goals: (160, 235),
  shows: listings,
}

const listings: List<Show> = [
  Show {
    title: "The warm-up",
    advice: "Heavy money tonight. It won't swerve in a hurry, so choose your line early.",
    from: :right,
    seam: :left,
    parts: [part(:pip, 1, [:stretch, :watch]), part(:gran, 2, [:watch, :stretch])],
    crumbs: [patch((90.0, 234.0), (93.0, 120.0))],
  },
  Show {
    title: "Downhill skiing",
    advice: "Observe how they use the slope. Now you.",
    from: :left,
    seam: :right,
    parts: [
      part(:walt, 0, [:stretch, :watch]),
      part(:gran, 1, [:watch, :look_right]),
      part(:cat, 2, [:watch, :look_left, :stretch]),
    ],
    crumbs: [patch((86.0, 154.0), (80.0, 120.0)), patch((160.0, 234.0), (94.0, 120.0))],
  },
  Show {
    title: "The first half",
    advice: "Walt is pacing the touchline. Be where he isn't.",
    from: :right,
    seam: :left,
    parts: [
      part(:pip, 0, [:look_right, :bounce]),
      part(:walt, 2, [:watch, :look_left]),
      part(:gran, 3, [:watch, :stretch]),
    ],
    crumbs: [patch((88.0, 232.0), (93.0, 120.0))],
    move: Move { who: :walt, from: 2, to: 1 },
  },
  Show {
    title: "Half-time",
    advice: "Snacks all round. When Gran reaches for hers, the middle crack opens.",
    from: :left,
    seam: :right,
    parts: [
      part(:walt, 0, [:watch, :stretch, :snack]),
      part(:cat, 1, [:watch, :stretch]),
      part(:gran, 2, [:watch, :snack, :stretch]),
      part(:pip, 3, [:snack, :bounce]),
    ],
    crumbs: [patch((60.0, 154.0), (101.0, 120.0)), patch((110.0, 232.0), (93.0, 120.0))],
  },
  Show {
    title: "The second half",
    advice: "They've changed ends, and Pip can't decide whom to sit with.",
    from: :left,
    seam: :right,
    parts: [
      part(:pip, 0, [:bounce, :watch]),
      part(:gran, 1, [:watch, :stretch]),
      part(:walt, 3, [:look_left, :watch]),
    ],
    crumbs: [patch((88.0, 232.0), (93.0, 120.0))],
    move: Move { who: :pip, from: 0, to: 2 },
  },
  Show {
    title: "Penalties",
    advice: "The cat is in goal, and dives to either side of the crack.",
    from: :right,
    seam: :left,
    parts: [part(:cat, 0, [:watch, :look_right, :look_left]), part(:walt, 2, [:watch, :stretch])],
    crumbs: [patch((166.0, 234.0), (88.0, 120.0)), patch((86.0, 156.0), (93.0, 120.0))],
    move: Move { who: :cat, from: 0, to: 1 },
  },
  Show {
    title: "Wrestling",
    advice: "This is Gran's favorite. I have never known her to blink during it.",
    from: :left,
    seam: :right,
    parts: [
      part(:pip, 1, [:bounce, :watch]),
      part(:gran, 2, [:watch, :look_left, :bounce]),
      part(:walt, 3, [:look_left, :doze]),
    ],
    crumbs: [patch((86.0, 234.0), (93.0, 120.0))],
  },
  Show {
    title: "The highlights",
    advice: "They've seen it all once already. Give them something worth replaying.",
    from: :right,
    seam: :left,
    parts: [
      part(:gran, 0, [:look_right, :doze]),
      part(:cat, 1, [:watch, :stretch]),
      part(:walt, 3, [:watch, :stretch]),
    ],
    crumbs: [patch((166.0, 234.0), (80.0, 120.0)), patch((86.0, 158.0), (94.0, 120.0))],
    move: Move { who: :walt, from: 3, to: 2 },
  },
]
