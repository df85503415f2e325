import ../day { Lineup }
import ../shows { Show, part }

pub const lineup = Lineup {
  theme: "A quiet night in",
  purse: [:nickel, :dime, :quarter, :penny, :half, :dime, :quarter, :dollar, :nickel],
  goals: (75, 150),
  shows: listings,
}

const listings: List<Show> = [
  Show {
    title: "The news",
    advice: "One more deposit, please. The gold crack is a coin slot: roll along it, not across it.",
    from: :left,
    seam: :middle,
    parts: [part(:gran, 0, [:doze]), part(:walt, 3, [:watch, :snack, :stretch])],
  },
  Show {
    title: "A quiz",
    advice: "It's a long way over. Dip through Gran's valley, and my springs will lend you speed.",
    from: :right,
    seam: :left,
    parts: [part(:cat, 0, [:doze]), part(:gran, 2, [:doze, :stretch])],
  },
  Show {
    title: "Cartoons",
    advice: "Pip grabs whatever rolls through that patch of light. Swerve when the hand comes.",
    from: :left,
    seam: :middle,
    parts: [part(:pip, 1, [:watch, :watch, :bounce]), part(:gran, 3, [:watch, :snack])],
  },
  Show {
    title: "A cooking show",
    advice: "When Walt goes for the popcorn, all roads lead to his pocket. He pays no interest.",
    from: :right,
    seam: :left,
    parts: [part(:pip, 0, [:watch, :look_right]), part(:walt, 2, [:snack, :watch, :snack])],
  },
  Show {
    title: "A nature film",
    advice: "The cat has no use for money, and is the quickest of them all. Pick your moment.",
    from: :left,
    seam: :right,
    parts: [
      part(:gran, 1, [:watch, :stretch, :snack]),
      part(:cat, 2, [:watch, :look_right, :stretch]),
      part(:walt, 3, [:doze]),
    ],
  },
  Show {
    title: "The big game",
    advice: "When someone leans, another crack opens behind them. I accept deposits at any branch.",
    from: :right,
    seam: :left,
    parts: [part(:walt, 1, [:watch, :snack, :stretch]), part(:pip, 2, [:bounce, :watch, :snack])],
  },
  Show {
    title: "A detective story",
    advice: "Everyone is looking for clues. Try not to be one.",
    from: :left,
    seam: :right,
    parts: [
      part(:pip, 1, [:look_left, :watch, :bounce]),
      part(:gran, 2, [:watch, :look_right, :stretch]),
      part(:walt, 3, [:look_left, :watch, :look_left, :snack]),
    ],
  },
  Show {
    title: "The late movie",
    advice: "A full house. I haven't carried this much since Thanksgiving.",
    from: :right,
    seam: :left,
    parts: [
      part(:cat, 0, [:look_right, :watch]),
      part(:walt, 1, [:look_left, :watch, :stretch]),
      part(:pip, 2, [:watch, :bounce, :slouch]),
      part(:gran, 3, [:snack, :doze]),
    ],
  },
  Show {
    title: "The test card",
    advice: "Last coin. They're nearly all asleep, and I am wide awake.",
    from: :left,
    seam: :right,
    parts: [
      part(:pip, 0, [:doze]),
      part(:gran, 1, [:doze]),
      part(:walt, 2, [:doze, :look_right, :watch]),
      part(:cat, 3, [:look_left, :look_left, :stretch]),
    ],
  },
]
