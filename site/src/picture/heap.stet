// Lays out the hoard inside the sofa, with a place for every one of its coins.
import random
import ../rules/coin { Coin }
import ../rules/fate { Outcome }
import ../rules/plane { Point, point }
import ../rules/seat { Seam, seat_depth }
import ./camera { project }

const hollow_left = 150.0
const hollow_width = 980.0
const hollow_floor = 668.0
const hollow_height = 230.0

// `arrival` is set for a coin that fell tonight. It has the crack, and the coin's turn to drop.
pub data HeapedCoin { coin: Coin, at: Point, angle: F64, arrival: (Seam, Int)? = none }

pub data Heap { coins: List<HeapedCoin>, zoom: F64 }

pub fn Heap.new(hoard: [Coin], tonight: [Outcome]) -> Heap {
  // A large hoard is drawn smaller, so that it always fits.
  spacing = min(21.0, (0.5 * hollow_width * hollow_height / F64(hoard.size + 1)).sqrt())
  places = places_in_order(spacing)
  var rng = random.new(7), coins = List<HeapedCoin>()
  for index, coin in hoard {
    jitter = (point(rng.float(), rng.float()) - 0.5) * (0.6 * spacing)
    coins.push(HeapedCoin { coin, at: places[index] + jitter, angle: 1.6 * rng.float() - 0.8 })
  }

  mark_arrivals(edit coins, tonight.filter(outcome => outcome.fate is :banked(_)))
  Heap { coins, zoom: spacing * 0.2 }
}

pub fn chute_x(seam: Seam) -> F64 { project(point(seam.x, seat_depth), 0.0).x }

// Filling these places in order builds a mound under each crack.
fn places_in_order(spacing: F64) -> List<Point> {
  var places = List<Point>()
  for row in 0..(hollow_height / spacing).to_int_clamped() {
    for column in 0..(hollow_width / spacing).to_int_clamped() {
      across = F64(column) + 0.5 * F64(row % 2)
      places.push(point(hollow_left + across * spacing, hollow_floor - F64(row) * spacing))
    }
  }

  places.sorted_by(at => (0.9 * distance_to_chute(at.x) - at.y).to_int_clamped())
}

fn distance_to_chute(x: F64) -> F64 {
  var nearest = hollow_width
  for seam in Seam.all { nearest = min(nearest, (x - chute_x(seam)).abs()) }
  nearest
}

// Another tab may have paid in since, so tonight's coins aren't always the very last ones.
fn mark_arrivals(edit coins: List<HeapedCoin>, deposits: [Outcome]) {
  for turn, deposit in reverse deposits {
    found = coins.find_last_where(heaped => heaped.coin == deposit.coin and heaped.arrival is none)
    if found is some(index) and deposit.fate is :banked(seam) {
      land_under(edit coins, index, seam)
      coins[index].arrival = (seam, turn)
    }
  }
}

// Trades places with the top coin of the mound that's under a crack.
fn land_under(edit coins: List<HeapedCoin>, index: Int, seam: Seam) {
  top = coins.find_last_where(
    heaped => heaped.arrival is none and (heaped.at.x - chute_x(seam)).abs() < 70.0
  ) else return
  (coins[index].at, coins[top].at) = (coins[top].at, coins[index].at)
}
