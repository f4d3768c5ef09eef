import ./vector { positions }

test "a path is cut into equal pieces, however it was sampled" {
  spaced = evenly_spaced(positions("0,0 1,0 1,0 20,0 20,20"), 10.0)
  expect spaced == positions("0,0 10,0 20,0 20,10 20,20")
}

test "a path that goes nowhere has no pieces" {
  expect evenly_spaced([], 10.0).is_empty()
  expect evenly_spaced(positions("5,5 5,5"), 10.0) == positions("5,5")
}

fn by_hand(corners: Str) -> List<Vector> {
  var stroke = List<Vector>()
  for position in evenly_spaced(positions(corners), 4.0) { continue_stroke(edit stroke, position) }
  stroke
}

test "backing up rubs a stroke out, but turning round doesn't" {
  expect length(by_hand("0,0 300,0 100,8")).is_near(100.0, 15.0)
  expect length(by_hand("0,0 300,0 300,40 100,40")).is_near(540.0, 1.0)
}

test "a tremble is taken out" {
  shaky = List.filled_by(20, i => Vector(F64(i) * 12.0, F64(i % 2) * 4.0))
  expect sharpest_bend(shaky) > 35.0 and sharpest_bend(steadied(shaky)) < 3.0
}

test "a square corner is widened, and the ends stay put" {
  corner = evenly_spaced(positions("0,0 120,0 120,120"), 12.0)
  widened = with_wide_bends(corner, 20.0, 12.0)
  expect sharpest_bend(corner) == 90.0 and sharpest_bend(widened) <= 20.0
  expect widened.first() == Vector(0, 0) and widened.last() == Vector(120, 120)
}

test "a curve passes through its pegs without a corner" {
  pegs = positions("0,0 100,80 200,0")
  expect pegs.all(peg => through(pegs).any(position => position.distance(peg) < 0.001))
  expect sharpest_bend(through(pegs)) < 15.0
}
