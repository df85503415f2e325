// The moment after a coin leaves the seat.
import browser
import math { pi }
import ../rules/coin { dollars }
import ../rules/fate { Outcome }
import ../rules/plane { Point, direction, point, ramp }
import ../rules/seat { Seat }
import ./camera { on_seat }
import ./coins { draw_facing_coin }
import ./pen { Pen, cream, disc, glow, gold, label }

const exit_seconds = 1.9

pub fn draw_exit(pen: Pen, seat: Seat, outcome: Outcome, clock: F64) {
  age = clock - outcome.clock
  if age > exit_seconds { return }

  at = on_seat(seat, outcome.at)
  pen.global_alpha = ramp(age, exit_seconds, exit_seconds - 0.5)
  match outcome.fate {
    :banked(_) | :pocketed(_) if age < 0.35 => {
      left = ramp(age, 0.35, 0.0)
      draw_facing_coin(pen, outcome.coin, at - point(0.0, 14.0 * left), 3.5 * left)
    }
    :dropped => {
      bounce = (age * 5.0).cos().abs() * (-2.5 * age).exp()
      draw_facing_coin(pen, outcome.coin, at + point(30.0 * age, 108.0 - 122.0 * bounce), 3.8)
    }
    else => {}
  }

  if outcome.fate is :banked(_) { draw_fountain(pen, at, age) }
  draw_caption(pen, outcome, at - point(0.0, 50.0 + 60.0 * age))
  pen.global_alpha = 1
}

fn draw_fountain(pen: Pen, at: Point, age: F64) {
  glow(pen, at, 190, 150, "255 215 110", ramp(age, 1.0, 0.0))
  for spark in 0..28 {
    launch = direction(F64(spark - 14) * 0.055 - pi / 2.0) * F64(170 + spark * 53 % 190)
    disc(
      pen,
      at.x + launch.x * age,
      at.y + (launch.y + 230.0 * age) * age,
      4.5 * ramp(age, 1.5, 0.0),
      gold,
    )
  }
}

fn draw_caption(pen: Pen, outcome: Outcome, at: Point) {
  match outcome.fate {
    :banked(_) => label(pen, "+{dollars(outcome.cents_banked())}", at, 44, gold)
    :pocketed(_) => label(pen, "Pocketed", at, 30, cream)
    :grabbed(_) => label(pen, "Grabbed!", at, 30, cream)
    :dropped => label(pen, "Overboard", at, 30, cream)
  }
}
