import ./point { spot }

const stops: List<Stop> = [
  Stop { village: :millbrook, at: spot(100, 100) },
  Stop { village: :pippin, at: spot(300, 100) },
]

// The rails have no length, so the caboose is seen at these places and nowhere between.
fn passing(xs: [Int]) -> List<State> {
  xs.map(x => State { at: spot(x, 100), from: spot(x, 100), switches: [] })
}

test "postcards come in visiting order, and never two in a row from one village" {
  strip = postcards(passing([400, 342, 300, 200, 100, 0, 100, 257, 258]), stops)
  expect strip.map(card => (card.village, card.step))
    == [(:pippin, 1), (:millbrook, 4), (:pippin, 8)]
}

test "a full tour needs every village and the shed" {
  expect is_full_tour(Trip { states: passing([100, 300]), ending: :shed }, stops)
  expect not is_full_tour(Trip { states: passing([100, 200]), ending: :shed }, stops)
  expect not is_full_tour(Trip { states: passing([100, 300, 100]), ending: :endless(0) }, stops)
  expect missed(passing([100, 200]), stops) == [stops[1]]
}
