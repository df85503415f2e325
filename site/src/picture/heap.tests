import ../rules/rule_helpers { outcome }

test "every coin has a place of its own inside the sofa, however many there are" {
  count = each(0, 1, 166, 260, 20000)
  heap = Heap(List.filled(count, Coin.dime), [])
  expect Set.of(heap.coins.map(heaped => "{heaped.at.x} {heaped.at.y}")).size == count
  expect heap.coins.all(heaped => 140.0 < heaped.at.x < 1140.0 and 430.0 < heaped.at.y < 680.0)
}

test "just the coins that were banked tonight drop in, each from its own crack" {
  tonight = [
    outcome(:dime, :banked(:left)), outcome(:half, :dropped), outcome(:dime, :banked(:right)),
  ]
  arrivals = Heap([:dime, :dime, :half, :dime], tonight).coins.map(heaped => heaped.arrival)
  expect arrivals == [none, some((Seam.left, 0)), none, some((Seam.right, 1))]
}

test "a coin lands under the crack that it fell through" (seam: Seam) {
  heap = Heap(List.filled(166, Coin.penny) + [Coin.half], [outcome(:half, :banked(seam))])
  expect heap.coins[166].at.x.is_near([380.0, 640.0, 900.0][Int(seam)], 70.0)
}
