import ./atlas { levels }
import ./plans { hint_pegs, planned }
import ./point { Point, spot }

test "a tour's cards arrive one by one, and its ending and stamps come with the last rail" {
  outing = Outing(levels[0], planned(levels[0], hint_pegs(levels[0])))
  second = outing.postcards[1].step
  expect outing.cards_sent(0) == 0 and outing.cards_sent(9999) == 4
  expect outing.cards_sent(second - 1) == 1 and outing.cards_sent(second) == 2

  last = outing.trip.last_step()
  expect outing.ending_after(last - 1) is none and outing.stamps_after(last - 1).is_empty()
  expect outing.ending_after(last) == :shed and outing.stamps_after(last) == [:tour]
}

test "an endless trip names the villages that it misses, and never earns a stamp" {
  outing = Outing(levels[0], Plan {})
  expect outing.missed.map(stop => stop.village) == [:pippin, :merry_end]
  expect outing.ending_after(9999) is some(:endless(_)) and outing.stamps_after(9999).is_empty()
}

// Millbrook's green is round 260,300. Each line crosses it between two joints that are outside.
test "a village is visited if the caboose crosses its green, even between two joints" {
  long_rails: List<Point> = [spot(105, 300), spot(165, 312), spot(225, 324), spot(295, 324)]
  by_pen = planned(levels[6], ["105,300 170,325 260,342 345,342"]).lines[0]
  line = each(by_pen, long_rails)
  expect line.all(joint => not joint.is_within(42, spot(260, 300)))
  outing = Outing(levels[6], Plan { lines: [line] })
  expect outing.postcards.map(card => card.village) == [:millbrook]
  expect outing.missed.all(stop => stop.village != :millbrook)
}
