import ./point { spot }

const west = spot(100, 100)
const middle = spot(200, 100)
const east = spot(300, 100)

fn straight() -> Track { Track().with_line([west, middle, east]) }

test "a line has a buffer at each end until it's extended" {
  expect straight().is_buffer(west) and straight().is_buffer(east)
  longer = straight().with_line([east, spot(400, 130)])
  expect not longer.is_buffer(east) and longer.forks.is_empty()
}

test "a branch makes a fork whose trunk is on the other side" {
  eastward = straight().with_line([middle, spot(300, 140)])
  expect eastward.joints.get(middle) == Joint.fork(west, east, spot(300, 140))
  westward = straight().with_line([spot(100, 60), middle])
  expect westward.joints.get(middle) == Joint.fork(east, west, spot(100, 60))
  expect westward.forks == [middle]
}

test "a sharp join is refused at an end, at a fork and within a line" {
  expect straight().with_line([east, spot(400, 200)]) fails BadJoin.too_sharp(east)
  expect straight().with_line([spot(200, 200), middle]) fails BadJoin.too_sharp(middle)
  expect Track().with_line([west, middle, spot(200, 200)]) fails BadJoin.too_sharp(middle)
}

test "a rail can't be laid twice, and a fork takes no third branch" {
  expect straight().with_line([middle, east]) fails BadJoin.taken(middle)
  forked = straight().with_line([middle, spot(300, 140)])
  expect forked.with_line([middle, spot(300, 60)]) fails BadJoin.taken(middle)
}
