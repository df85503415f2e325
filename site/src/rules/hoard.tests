import ./rule_helpers { outcome }

test "the sofa starts with the savings of years" {
  expect Hoard().balance() == 88 + 135 + 340 + 400 + 50
}

test "only a coin that fell into a crack adds to the balance" {
  outcomes = [
    outcome(:dollar, :dropped), outcome(:half, :grabbed(:pip)), outcome(:dime, :pocketed(:walt)),
    outcome(:quarter, :banked(:left)),
  ]

  var hoard = Hoard()
  hoard.receive(outcomes.filter_map(ended => deposit_for(ended, Clock.now())))
  expect hoard.balance() == 1038 and hoard.count_of(:quarter) == 17
}

test "deposits join the hoard in the order that they fell" {
  now = Clock.now()
  var hoard = Hoard { coins: [:penny] }
  hoard.receive([Deposit { coin: :dime, time: now + 1s }, Deposit { coin: :half, time: now }])
  expect hoard.coins == [:penny, :half, :dime]
}
