test "the limit falls between 29.9° and 30.1°, to either side" {
  (from, via) = (spot(0, 300), spot(100, 300))
  expect is_gentle(from, via, spot(500, 530)) and is_gentle(from, via, spot(500, 70))
  expect not is_gentle(from, via, spot(500, 532)) and not is_gentle(from, via, spot(500, 68))
}

test "turning back or standing still isn't gentle" {
  expect not is_gentle(spot(0, 0), spot(10, 0), spot(0, 0))
  expect not is_gentle(spot(0, 0), spot(10, 0), spot(10, 0))
}

test "a turn is gentle when a protractor says so" (from: Point, via: Point, to: Point) {
  if from == via or via == to { return }
  before = F64(via.y - from.y).atan2(F64(via.x - from.x)).to_degrees()
  after = F64(to.y - via.y).atan2(F64(to.x - via.x)).to_degrees()
  turn = ((after - before + 180.0).floor_mod(360.0) - 180.0).abs()
  expect is_gentle(from, via, to) == (turn <= 30.0)
}

test "rails cross when they meet, even at a tip" {
  (a, b) = (spot(10, 10), spot(30, 10))
  expect rails_cross(a, b, spot(20, 0), spot(20, 20))
  expect rails_cross(a, b, spot(30, 0), spot(30, 10))
  expect not rails_cross(a, b, spot(31, 0), spot(31, 20))
  expect not rails_cross(a, b, spot(20, 11), spot(20, 20))
  expect not rails_cross(a, b, spot(40, 10), spot(60, 10))
}
