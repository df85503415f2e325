// Sleepers sprawl forward, and their valleys drag a light coin off the front edge's line.
import ../day { Lineup }
import ../shows { Show, part }

pub const lineup = Lineup {
  theme: "Small change, heavy eyelids",
  purse: [:dime, :penny, :nickel, :dime, :penny, :dime],
  goals: (15, 27),
  shows: listings,
}

const listings: List<Show> = [
  Show {
    title: "The weather",
    advice: "Sleepers sprawl, and their valleys tug at the front. Go in, and come out faster.",
    from: :left,
    seam: :right,
    parts: [part(:walt, 0, [:watch, :doze]), part(:gran, 1, [:watch, :doze])],
  },
  Show {
    title: "Antiques hour",
    advice: "They're valuing a sofa. Dive through Walt's valley while I try not to listen.",
    from: :right,
    seam: :left,
    parts: [part(:cat, 2, [:watch, :doze]), part(:walt, 3, [:look_left, :doze])],
  },
  Show {
    title: "Chess, live",
    advice: "Nobody has moved for an hour. Let Walt's valley swing you round to the crack.",
    from: :left,
    seam: :right,
    parts: [part(:walt, 2, [:watch, :doze]), part(:pip, 3, [:watch, :doze])],
  },
  Show {
    title: "A gardening show",
    advice: "Gran is watching the road that you came by. She never lasts past the compost.",
    from: :right,
    seam: :left,
    parts: [part(:walt, 0, [:watch, :stretch]), part(:gran, 1, [:look_right, :doze])],
  },
  Show {
    title: "A bedtime story",
    advice: "It has worked on Walt, and on nobody else. Wait for the cat to stretch.",
    from: :left,
    seam: :right,
    parts: [
      part(:cat, 1, [:look_right, :watch, :stretch]),
      part(:pip, 2, [:bounce, :watch]),
      part(:walt, 3, [:doze]),
    ],
  },
  Show {
    title: "The money program",
    advice: "Look after the pennies, they say. I have been saying so for years.",
    from: :right,
    seam: :left,
    parts: [
      part(:walt, 0, [:look_left, :watch, :stretch]),
      part(:gran, 1, [:watch, :doze]),
      part(:cat, 3, [:stretch, :doze]),
    ],
  },
]
