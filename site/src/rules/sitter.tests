fn acted(take sitter: Sitter, part: Part?, seconds: Int) -> Sitter {
  for step in 0..seconds * 120 { sitter.act(part, F64(step) * tick) }
  sitter
}

fn walt(activity: Activity, cushion: Cushion = 1) -> Sitter {
  acted(Sitter(:walt), Part { who: :walt, cushion, routine: [activity] }, 3)
}

test "a routine runs in order, and starts again" {
  routine: Routine = [:watch, :doze]
  seen = [0.0, 3.0, 3.2, 9.0, 9.2].map(seconds => activity_at(routine, seconds).0)
  expect seen == [:watch, :watch, :doze, :doze, :watch]
}

test "sitting down makes a valley, and getting up takes it and the pocket away" {
  expect walt(:watch).valley().depth == 14.0 and walt(:watch).pocket() == point(98.0, 44.0)
  gone = acted(walt(:watch), none, 1)
  expect gone.valley().depth == 0.0 and gone.pocket() is none and gone.girth() == 0.0
}

test "someone gets up before they change cushions" {
  part = Part { who: :walt, cushion: 3, routine: [:watch] }
  var sitter = walt(:watch)
  sitter.act(part, 0.0)
  expect sitter.cushion == 1 and not sitter.is_seated()
  moved = acted(sitter, part, 1)
  expect moved.at() == point(280.0, 20.0) and moved.is_seated()
}

test "a stretch deepens the valley and pushes it forward" {
  (usual, stretched) = (walt(:watch).valley(), walt(:stretch).valley())
  expect stretched.depth > usual.depth and stretched.at.y > usual.at.y + 20.0
}

test "reaching for a snack makes a valley that leads to the pocket" (cushion: Cushion) {
  sitter = walt(:snack, cushion: cushion)
  expect sitter.pocket() is some(pocket) and (pocket - sitter.valley().at).length() < 3.0
}

test "a lean opens only the seam that's behind it" {
  expect Seam.all.filter(seam => walt(:snack).pulls_open(seam)) == [:middle]
  expect Seam.all.filter(seam => walt(:slouch).pulls_open(seam)) == [:left]
  expect not Seam.all.any(seam => walt(:watch).pulls_open(seam))
}

test "sitters see where they look, and nothing while they stretch or doze" {
  (left, ahead, right) = (point(75.0, 60.0), point(120.0, 80.0), point(165.0, 60.0))
  for (activity, expected) in [
    (Activity.watch, [false, true, false]),
    (Activity.look_left, [true, false, false]),
    (Activity.look_right, [false, false, true]),
    (Activity.stretch, [false, false, false]),
    (Activity.doze, [false, false, false]),
  ] {
    sight = walt(activity).sight()
    expect [left, ahead, right].map(at => sight.covers(at)) == expected
  }
}

// The milliseconds from a coin's coming into view until the hand sets off, rounded down to a 50.
fn reaction(who: Character) -> Int {
  var sitter = acted(Sitter(who), Part { who, cushion: 1, routine: [:watch] }, 3), ticks = 0
  while sitter.hand is not :grabbing(_, _) and ticks < 240 {
    _ = sitter.watch(Roller(:dime, point(120.0, 60.0), 0.0))
    ticks += 1
  }

  ticks / 6 * 50
}

test reaction {
  :gran => 550
  :walt => 600
  :pip  => 300
  :cat  => 100
}
