import ./fate { Fate }
import ./plane { point }

fn outcome(coin: Coin, fate: Fate) -> Outcome {
  Outcome { coin, fate, at: point(0.0, 0.0), clock: 0.0 }
}

test "the sofa starts with the savings of years" {
  expect Hoard().balance() == 88 + 135 + 340 + 400 + 50
}

test "only a coin that fell into a crack adds to the balance" {
  var hoard = Hoard()
  hoard.receive(outcome(:dollar, :dropped))
  hoard.receive(outcome(:half, :grabbed(:pip)))
  hoard.receive(outcome(:dime, :pocketed(:walt)))
  hoard.receive(outcome(:quarter, :banked(:left)))
  expect hoard.balance() == 1038 and hoard.count_of(:quarter) == 17
}
