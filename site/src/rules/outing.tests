import ./atlas { levels }
import ./plans { planned }

test "a tour's cards arrive one by one, and its ending and stamps come with the last rail" {
  outing = Outing(levels[0], planned(levels[0], levels[0].hint))
  second = outing.postcards[1].step
  expect outing.cards_sent(0) == 0 and outing.cards_sent(9999) == 4
  expect outing.cards_sent(second - 1) == 1 and outing.cards_sent(second) == 2

  last = outing.trip.last_step()
  expect outing.ending_after(last - 1) is none and outing.stamps_after(last - 1).is_empty()
  expect outing.ending_after(last) == :shed and outing.stamps_after(last) == [:tour]
}

test "an endless trip names the villages that it misses, and never earns a stamp" {
  outing = Outing(levels[0], Plan {})
  expect outing.missed.map(stop => stop.village) == [:pippin, :merry_end]
  expect outing.ending_after(9999) is some(:endless(_)) and outing.stamps_after(9999).is_empty()
}
