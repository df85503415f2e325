import ../rules/day { Day }
import ../rules/evening { one_coin_evening }

// Runs a check on the seat of one of the week's shows, a few times a second. That's for long enough
// that everyone sits down and goes through their routine, and a mover goes there and back.
fn all_through_a_show(check: fn(Seat)) {
  day = Day.all[each(0..Day.all.size)]
  var evening = one_coin_evening(each(0..day.lineup().shows.size), :dime, day: day)
  for _ in 0..45 {
    check(evening.sofa.seat)
    for _ in 0..37 { evening.step(0.0) }
  }
}

test "in every show, pointing at where some cloth is drawn finds that cloth" {
  set_time_limit(3m)
  all_through_a_show(seat => {
    for x in 0..=320 by 20 {
      for y in 0..=120 by 15 {
        at = point(F64(x), F64(y))
        expect (unproject(seat, on_seat(seat, at)) - at).length() < 0.01
      }
    }
  })
}

test "in every show, pointing below the front edge finds a place past it" {
  set_time_limit(3m)
  all_through_a_show(seat => {
    for x in 0..=320 by 20 {
      edge = on_seat(seat, point(F64(x), 120.0))
      for below in [1.0, 30.0, 2000.0] {
        expect unproject(seat, edge + point(0.0, below)).y > 120.0
      }
    }
  })
}

test "pointing at where a place is drawn finds that place" (x: u8, y: u8) {
  at = point(F64(x), F64(y))
  expect (unproject(Seat.empty(), on_seat(Seat.empty(), at)) - at).length() < 1e-9
}

test "a wide canvas shows the whole scene in its middle" {
  frame = Frame(point(1480.0, 740.0), 0.0)
  expect frame.corner == point(-100.0, 0.0) and frame.zoom == 1.0
}

test "a phone shows the part around the focus, and stops at the scene's ends" {
  lefts = [0.0, 500.0, 1280.0].map(focus => Frame(point(320.0, 400.0), focus).corner.x)
  expect lefts == [0.0, 180.0, 640.0]
}

test "the camera eases to its focus, waits while there's none, and cuts if the clock goes back" {
  var pan = Pan(0.0)
  pan.follow(point(800.0, 500.0), 0.125)
  expect pan.x == 400.0
  pan.follow(none, 9.0)
  pan.follow(point(800.0, 500.0), 9.0)
  expect pan.x == 400.0
  pan.follow(point(100.0, 500.0), 0.0)
  expect pan.x == 100.0
}
