// Crumbs close the front of the seat, and push the coin in among the sitters.
import ../crumbs { patch }
import ../day { Lineup }
import ../shows { Show, part }

pub const lineup = Lineup {
  theme: "Baking night",
  purse: [:quarter, :dime, :nickel, :quarter, :dime, :quarter, :nickel],
  goals: (45, 80),
  shows: listings,
}

const listings: List<Show> = [
  Show {
    title: "Biscuit week",
    advice: "Crumbs! They slow any coin that crosses them. Go around, by way of the valleys.",
    from: :left,
    seam: :right,
    parts: [part(:walt, 1, [:doze]), part(:gran, 2, [:doze, :watch])],
    crumbs: [patch((85.0, 205.0), (94.0, 120.0))],
  },
  Show {
    title: "The age of toast",
    advice: "Walt has been researching along with it. Keep behind his findings.",
    from: :right,
    seam: :left,
    parts: [part(:cat, 1, [:watch, :doze]), part(:walt, 2, [:watch, :stretch, :doze])],
    crumbs: [patch((115.0, 235.0), (94.0, 120.0))],
  },
  Show {
    title: "A soap commercial",
    advice: "Someone has brushed me down. Enjoy it, but mind the three who are watching.",
    from: :left,
    seam: :right,
    parts: [
      part(:pip, 1, [:watch, :bounce]),
      part(:gran, 2, [:watch, :stretch]),
      part(:walt, 3, [:look_left, :watch]),
    ],
  },
  Show {
    title: "Pie of the year",
    advice: "Two helpings of pastry. Slip in behind them while Gran stretches.",
    from: :right,
    seam: :left,
    parts: [part(:pip, 1, [:doze, :watch]), part(:gran, 2, [:watch, :stretch])],
    crumbs: [patch((166.0, 234.0), (86.0, 120.0)), patch((88.0, 154.0), (90.0, 120.0))],
  },
  Show {
    title: "Cake rescue",
    advice: "They could not save it. What's left is on my second cushion.",
    from: :left,
    seam: :right,
    parts: [part(:walt, 1, [:watch, :stretch, :doze]), part(:cat, 2, [:watch, :doze])],
    crumbs: [patch((86.0, 154.0), (82.0, 120.0)), patch((166.0, 226.0), (96.0, 120.0))],
  },
  Show {
    title: "Bread of heaven",
    advice: "When Gran goes for a snack, the middle crack opens. It's nearer, if you're quick.",
    from: :right,
    seam: :left,
    parts: [part(:gran, 1, [:watch, :snack, :stretch]), part(:walt, 2, [:watch, :stretch])],
    crumbs: [patch((100.0, 234.0), (93.0, 120.0))],
  },
  Show {
    title: "A midnight feast",
    advice: "Everyone is full, and so are my seams. There's still room for a coin.",
    from: :left,
    seam: :right,
    parts: [
      part(:pip, 0, [:doze]),
      part(:gran, 1, [:watch, :doze]),
      part(:walt, 2, [:watch, :stretch, :look_right]),
    ],
    crumbs: [patch((30.0, 130.0), (101.0, 120.0)), patch((120.0, 232.0), (93.0, 120.0))],
  },
]
