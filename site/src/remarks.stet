// What the sofa has to say about the evening so far.
import ./rules/coin { Coin }
import ./rules/evening { Evening }
import ./rules/fate { Fate }
import ./rules/move { Move }

pub fn remark(evening: Evening) -> Text {
  match evening.phase {
    :rolling(roller) if roller.is_rattling() => "Oh dear. I know that sound."
    :rolling(roller) if roller.wobble > 0.0 => "It's wobbling! Find a downhill, quickly."
    :choosing(_) if evening.has_just_taken_back() =>
      "What roll? I have a very short memory, for everything but deposits."
    :choosing(_) | :rolling(_) => evening.show().advice
    :interval(coin, none, _) if evening.purse.is_empty() =>
      "The {coin.title.lower_ascii()} has come to rest. So, for tonight, shall I."
    :interval(coin, fate, _) => verdict(coin, fate)
    :over if evening.day == :sunday and evening.day.stars_for(evening.cents_banked()) > 0 =>
      "That was the week. I meant to spend it all one day, but I find I have everything I need. "
        + "Come and sit down. You've earned the good cushion."
    :over =>
      farewell(100 * evening.cents_banked() / evening.cents_staked(), evening.cents_banked() > 0)
  }
}

fn verdict(coin: Coin, fate: Fate?) -> Text {
  name = coin.title.lower_ascii()
  match fate {
    some(:banked(_)) => "One {name}, received with thanks."
    some(:pocketed(who)) => "The {name} rolled into {who.title}'s pocket. A rival institution."
    some(:grabbed(who)) => "{who.title} grabbed the {name}. In front of everyone!"
    some(:dropped) => "The {name} went over the edge. The rug will only squander it."
    none => "The {name} has come to rest. One good knock could still send it in."
  }
}

table farewell(percent_banked: Int, has_deposit: Bool) -> Str {
  _       | false => "Nothing tonight. Never mind. I am a sofa, and I can wait."
  100     | _     => "Every last coin. I may have myself reupholstered."
  60..=99 | _     => "A splendid evening. I shall jingle when they sit down."
  25..=59 | _     => "A sound return. The armchair has nothing like it."
  _       | _     => "It all adds up. That is how I got where I am."
}

pub fn move_warning(move: Move) -> Text {
  way = if move.to < move.from { "left" } else { "right" }
  "{move.who.title} is moving {way}, to the {["first", "second", "third", "fourth"][move.to]} cushion."
}

pub fn whereabouts(fate: Fate) -> Text {
  match fate {
    :banked(_) => "Banked"
    :pocketed(who) => "{who.title}'s pocket"
    :grabbed(who) => "{who.title} has it"
    :dropped => "On the rug"
  }
}

expect [Fate.pocketed(:gran), Fate.grabbed(:pip)].map(whereabouts)
  == ["Gran's pocket", "Pip has it"]

expect verdict(:half, :banked(:left)) == "One half dollar, received with thanks."
expect verdict(:dime, :grabbed(:cat)).starts_with("The cat grabbed the dime.")
expect verdict(:dime, :pocketed(:walt)).starts_with("The dime rolled into Walt's pocket.")
