import ./point { spot }

fn eastward(joints: Int, y: Int) -> List<Point> {
  List.filled_by(joints, i => spot(100 + 10 * i, y))
}

test "a line may keep within 13 m of another for ten joints, but not for eleven" {
  other = [eastward(30, 100)]
  expect crowded_point(eastward(10, 113), other) is none
  expect crowded_point(eastward(11, 113), other) == spot(200, 113)
  expect crowded_point(eastward(30, 114), other) is none
}

test "a line can crowd itself" {
  expect crowded_point(eastward(30, 100) + eastward(11, 110), []) == spot(200, 110)
}
