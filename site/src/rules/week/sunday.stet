// Every trouble of the week at once, with every kind of coin.
import ../crumbs { patch }
import ../day { Lineup }
import ../move { Move }
import ../shows { Show, part }

pub const lineup = Lineup {
  theme: "The grand finale",
  purse: [:quarter, :dime, :half, :penny, :dollar, :quarter, :nickel, :half, :dollar],
  goals: (205, 300),
  shows: listings,
}

const listings: List<Show> = [
  Show {
    title: "The weekly review",
    advice: "Crumbs, fidgets and the cat. Everything you've learned, and all at once.",
    from: :left,
    seam: :right,
    parts: [
      part(:gran, 0, [:watch, :stretch]),
      part(:walt, 1, [:watch, :stretch]),
      part(:cat, 2, [:watch, :look_left]),
    ],
    crumbs: [patch((86.0, 154.0), (86.0, 120.0)), patch((166.0, 234.0), (80.0, 120.0))],
    move: Move { who: :cat, from: 2, to: 3 },
  },
  Show {
    title: "A costume drama",
    advice: "Scones were served. You'll need all the speed that a valley can lend.",
    from: :right,
    seam: :left,
    parts: [
      part(:pip, 0, [:look_right, :watch]),
      part(:gran, 1, [:watch, :stretch]),
      part(:walt, 2, [:watch, :look_right, :stretch]),
    ],
    crumbs: [patch((166.0, 234.0), (90.0, 120.0)), patch((88.0, 154.0), (72.0, 120.0))],
  },
  Show {
    title: "A house hunt",
    advice: "Walt has viewed two cushions, and can't choose between them.",
    from: :left,
    seam: :right,
    parts: [
      part(:walt, 0, [:watch, :look_right, :stretch]),
      part(:pip, 1, [:watch, :bounce]),
      part(:cat, 3, [:look_left, :watch]),
    ],
    crumbs: [patch((86.0, 234.0), (93.0, 120.0))],
    move: Move { who: :walt, from: 0, to: 2 },
  },
  Show {
    title: "The family film",
    advice: "Everyone is here, and everyone is awake. I am touched, and somewhat flattened.",
    from: :right,
    seam: :left,
    parts: [
      part(:cat, 0, [:look_right, :watch]),
      part(:walt, 1, [:watch, :stretch]),
      part(:pip, 2, [:watch, :bounce]),
      part(:gran, 3, [:look_left, :watch, :stretch]),
    ],
    crumbs: [patch((88.0, 234.0), (93.0, 120.0))],
  },
  Show {
    title: "Great deserts",
    advice: "A dune of cracker has formed on my third cushion. Cross its tip at speed.",
    from: :left,
    seam: :right,
    parts: [
      part(:pip, 0, [:bounce, :watch]),
      part(:walt, 1, [:watch, :stretch]),
      part(:gran, 2, [:watch, :look_left, :stretch]),
    ],
    crumbs: [patch((86.0, 158.0), (94.0, 120.0)), patch((168.0, 230.0), (62.0, 120.0))],
    move: Move { who: :pip, from: 0, to: 3 },
  },
  Show {
    title: "A spy thriller",
    advice: "Gran changes her position often, and trusts nobody. Act natural.",
    from: :right,
    seam: :left,
    parts: [
      part(:cat, 0, [:look_right, :watch]),
      part(:walt, 1, [:look_right, :watch, :stretch]),
      part(:gran, 3, [:look_left, :watch, :stretch]),
    ],
    crumbs: [patch((88.0, 232.0), (93.0, 120.0))],
    move: Move { who: :gran, from: 3, to: 2 },
  },
  Show {
    title: "The awards",
    advice: "Best Supporting Furniture. I have prepared a few words, just in case.",
    from: :left,
    seam: :right,
    parts: [
      part(:cat, 0, [:look_right, :watch]),
      part(:gran, 1, [:watch, :stretch]),
      part(:walt, 2, [:watch, :look_left, :stretch]),
      part(:pip, 3, [:look_left, :bounce]),
    ],
    crumbs: [patch((86.0, 154.0), (82.0, 120.0)), patch((160.0, 234.0), (94.0, 120.0))],
  },
  Show {
    title: "A ghost story",
    advice: "Pip won't stay on her own, and they all jump at the least rattle.",
    from: :right,
    seam: :left,
    parts: [
      part(:pip, 0, [:look_right, :watch]),
      part(:walt, 1, [:watch, :look_right, :stretch]),
      part(:gran, 3, [:look_left, :stretch]),
    ],
    crumbs: [patch((166.0, 234.0), (82.0, 120.0)), patch((86.0, 156.0), (93.0, 120.0))],
    move: Move { who: :pip, from: 0, to: 2 },
  },
  Show {
    title: "Closedown",
    advice: "The last coin of the week. Whatever happens, it has been an honor to be sat on.",
    from: :left,
    seam: :right,
    parts: [
      part(:walt, 1, [:watch, :stretch]),
      part(:cat, 2, [:watch, :look_left]),
      part(:gran, 3, [:look_left, :doze]),
    ],
    crumbs: [patch((86.0, 154.0), (88.0, 120.0)), patch((166.0, 234.0), (76.0, 120.0))],
    move: Move { who: :cat, from: 2, to: 0 },
  },
]
