// The cat is in every show, and it's the quickest to grab.
import ../crumbs { patch }
import ../day { Lineup }
import ../shows { Show, part }

pub const lineup = Lineup {
  theme: "The cat has the remote",
  purse: [:dime, :quarter, :half, :dime, :quarter],
  goals: (60, 95),
  shows: listings,
}

const listings: List<Show> = [
  Show {
    title: "Garden birds",
    advice: "The cat is wide awake tonight. Borrow speed from Walt, and pass it at paw's length.",
    from: :left,
    seam: :right,
    parts: [part(:walt, 1, [:watch, :doze]), part(:cat, 2, [:watch, :look_left, :look_right])],
    crumbs: [patch((85.0, 225.0), (93.0, 120.0))],
  },
  Show {
    title: "The fish tank",
    advice: "Its eyes follow the fish from side to side. Go when they go the other way.",
    from: :right,
    seam: :left,
    parts: [part(:gran, 1, [:watch, :stretch]), part(:cat, 2, [:look_left, :look_right])],
    crumbs: [patch((166.0, 234.0), (80.0, 120.0)), patch((92.0, 158.0), (94.0, 120.0))],
  },
  Show {
    title: "Table tennis",
    advice: "Left, right, left, right. Nobody is looking the same way for long.",
    from: :left,
    seam: :right,
    parts: [
      part(:cat, 1, [:look_right, :look_left]),
      part(:gran, 2, [:look_left, :look_right]),
      part(:pip, 3, [:look_left, :watch]),
    ],
    crumbs: [patch((85.0, 235.0), (93.0, 120.0))],
  },
  Show {
    title: "A mouse cartoon",
    advice: "The cat is taking notes, right beside the crack. Arrive while it stretches.",
    from: :right,
    seam: :left,
    parts: [
      part(:cat, 0, [:look_right, :look_right, :stretch]),
      part(:pip, 1, [:watch, :bounce]),
      part(:walt, 2, [:watch, :stretch]),
    ],
    crumbs: [patch((90.0, 234.0), (93.0, 120.0))],
  },
  Show {
    title: "Lions at dusk",
    advice: "It believes that this one is about itself. You are the gazelle.",
    from: :left,
    seam: :right,
    parts: [
      part(:gran, 0, [:watch, :doze]),
      part(:walt, 1, [:watch, :watch, :stretch]),
      part(:cat, 2, [:watch, :look_right, :stretch]),
    ],
    crumbs: [patch((86.0, 154.0), (90.0, 120.0)), patch((166.0, 234.0), (76.0, 120.0))],
  },
]
