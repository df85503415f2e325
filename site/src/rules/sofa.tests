import random
import ./seat { Seam }
import ./sitter { Part }
import ./week/monday

// In the cooking show, Pip is on the first cushion, and Walt begins with a snack on the third.
fn cooking_show(seconds: Int) -> Sofa {
  var sofa = Sofa()
  for _ in 0..seconds * 120 { sofa.shift(monday.lineup.shows[3], move_ticks: 0) }
  sofa
}

fn open_seams(sofa: Sofa) -> List<Seam> {
  sofa.seat.cracks.filter(crack => crack.is_open()).map(crack => crack.seam)
}

test "the show's crack stays open, and another opens while someone leans away from it" {
  expect open_seams(cooking_show(2)) == [:left, :middle]
  expect open_seams(cooking_show(5)) == [:left]
}

test "the back, the arms and the sitters are in a coin's way" {
  sofa = cooking_show(2)
  expect sofa.contact(point(160.0, 1.0), 4.0)?.edge == point(160.0, 4.0)
  expect sofa.contact(point(319.0, 90.0), 4.0)?.outward == point(-1.0, 0.0)
  expect sofa.contact(point(200.0, 40.0), 4.0)?.edge == point(200.0, 42.0)
  expect sofa.contact(point(120.0, 20.0), 4.0) is none
}

test "the one who can see and reach a coin is the one who catches it" {
  var sofa = cooking_show(5)
  roller = Roller(:dime, point(200.0, 80.0), 0.0, speed: 5.0)
  var catchers = List<Character>()
  for _ in 0..240 {
    if sofa.watch(roller) is some(who) { catchers.push(who) }
  }

  expect catchers == [:walt]
}

test "a sitter never pushes a coin into the sofa's back" {
  expect cooking_show(2).contact(point(190.0, 4.0), 4.0)?.edge == point(178.0, 4.0)
}

test "a sitter slows a coin and tips it away, whether or not it's against the back" {
  sofa = cooking_show(2)
  var roller = Roller(:dime, point(177.9, each(3.4, 12.0)), -0.3)
  var scraped = copy roller
  sofa.carry(edit roller, 0.0)
  scraped.roll(0.0, sofa.seat.slope(scraped.at), is_on_crumbs: false)
  scraped.scrape(point(178.0, max(scraped.at.y, 3.4)), point(-1.0, 0.0))
  expect roller == scraped and roller.lean < -0.2 and roller.speed < 43.6
}

test "while the cat takes Gran's cushion, a coin is kept outside both of them" {
  var sofa = Sofa()
  for _ in 0..120 { sofa.shift(monday.lineup.shows[0], move_ticks: 0) }
  for _ in 0..30 { sofa.shift(monday.lineup.shows[1], move_ticks: 0) }

  // Gran is down to a girth of 5.5, and the cat is up to 8.
  expect sofa.contact(point(45.0, 10.0), 4.0) is some(contact)
    and contact.edge.x.is_near(48.0, 1e-9)
}

test "when two hands close on a coin in the same tick, only one of them gets it" {
  parts: List<Part> = [
    Part { who: :gran, cushion: 1, routine: [:look_right] },
    Part { who: :walt, cushion: 2, routine: [:look_left] },
  ]

  var sofa = Sofa()
  for _ in 0..240 {
    sofa.shift(Show { ..monday.lineup.shows[0], parts }, move_ticks: 0)
  }

  // Walt is slower by six ticks, so he's shown the coin that much sooner.
  roller = Roller(:dime, point(160.0, 55.0), 0.0, speed: 5.0)
  for _ in 0..6 { _ = sofa.sitters[1].watch(roller) }
  while not sofa.sitters[..2].all(
    sitter => sitter.hand is :grabbing(_, seconds) and seconds >= 0.6
  ) {
    expect sofa.watch(roller) is none
  }

  expect sofa.watch(roller) == :gran
  expect sofa.sitters.count(sitter => sitter.hand is :withdrawing(_, _, some(_))) == 1
}

// This has the measurements written out, so that it doesn't share a mistake with the sofa's.
fn is_held_open(sofa: Sofa, show: Show, seam: Seam) -> Bool {
  (on_left, on_right) = (Int(seam), Int(seam) + 1)
  seam == show.seam or sofa.sitters.any(sitter => {
    sitter.seated == 1.0
      and ((sitter.cushion == on_left and sitter.pose.tilt < -0.5)
        or (sitter.cushion == on_right and sitter.pose.tilt > 0.5))
  })
}

// The shows last for any time, so a crack can be let go or taken up when it's only partway there.
test "a crack is open once it's been held for 17 ticks, and shut 17 after it's let go" (seed: u64) {
  set_time_limit(120s)
  var rng = random.new(seed), sofa = Sofa(), runs = [(false, 17); 3]
  for show in monday.lineup.shows {
    for _ in 0..rng.below(if rng.below(3) == 0 { 30 } else { 900 }) {
      sofa.shift(show, move_ticks: 0)
      for seam in Seam.all {
        is_held = is_held_open(sofa, show, seam)
        (was_held, before) = runs[Int(seam)]
        ticks = if is_held == was_held { before + 1 } else { 1 }
        runs[Int(seam)] = (is_held, ticks)
        if ticks >= 17 { expect open_seams(sofa).has(seam) == is_held }
      }
    }
  }
}

test "when the show changes, the old crack shuts and the new one opens in the 17th tick" {
  var sofa = Sofa()
  for _ in 0..240 { sofa.shift(monday.lineup.shows[0], move_ticks: 0) }
  for ticks in 1..=120 {
    sofa.shift(monday.lineup.shows[1], move_ticks: 0)
    expect open_seams(sofa) == if ticks < 17 { [Seam.middle] } else { [Seam.left] }
  }
}
