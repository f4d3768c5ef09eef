import random
import ./charts { loose_puzzle, round }
import ./design { amended, bare_grass, level_of }
import ./point { spot }
import ./shelf { Shelf }

test "a draft's tour counts if it sends at most 20 postcards, however long it is" {
  expect is_earned(:draft(bare_grass), 20, 99_999) and not is_earned(:draft(bare_grass), 21, 720)
}

test "a finished map's tour counts if it's shorter than the map's own, whatever it sends" {
  loose: Source = :finished(loose_puzzle())
  expect is_earned(loose, 32, 819) and not is_earned(loose, 1, 820)
}

// An older page saved this after a tour, with a crag added before a lake, and the right fork set
// before the left.
const older_save = `{"maps":{"map":{"source":{"draft":{"title":"Untitled","pieces":[{"kind":{"yard":"east"},"x":60,"y":300},{"kind":{"shed":"west"},"x":900,"y":300},{"kind":{"village":"millbrook"},"x":480,"y":300},{"kind":{"round":["crag",50]},"x":700,"y":120},{"kind":{"round":["lake",50]},"x":300,"y":120}],"allowance":{"forks":2,"bridges":1}}},"leaf":{"plan":{"lines":[],"thrown":[{"x":6000,"y":3000},{"x":3000,"y":3000}]},"stamps":[]},"toured":3370171487}}}`

test "a tour stands just while the same forks are set and the same pieces are there" {
  var dice = random.new(each(0..40)), shelf = json.decode<Shelf>(older_save)
  forks = [spot(300, 300), spot(600, 300), spot(300, 400)]
  pieces = [
    round(:crag, 50, 700, 120), round(:lake, 50, 300, 120), round(:lake, 60, 300, 120),
    round(:island, 50, 300, 120),
  ]

  // Whether each fork is set, and then whether each piece is there.
  var model: List<Bool> = [true, true, false, true, true, false, false]
  var toured = model, last = 0
  for _ in 0..100 {
    expect shelf.is_toured("map") == (model == toured)
    var work = shelf.work("map")
    if dice.below(8) == 0 {
      shelf.note_tour("map", work)
      toured = model
    }

    // A step is often taken back at once, since a long walk would seldom return.
    step = if dice.below(2) == 0 { last } else { dice.below(model.size) }
    chart = work.chart else panic("it's a draft")
    if step < forks.size {
      work.plan = level_of(chart).edited(work.plan, :flip(forks[step]))
    } else {
      piece = pieces[step - forks.size]
      work.chart = amended(chart, if model[step] { :remove(piece) } else { :add(piece) })
    }

    shelf.keep_work("map", work)
    model[step] = not model[step]
    last = step
  }
}

test "an older page's offer that doesn't stand now comes back with the work that it was for" {
  var shelf = json.decode<Shelf>(older_save.replace(`"forks":2`, `"forks":3`))
  for _ in 0..2 {
    expect not shelf.is_toured("map")
    shelf.keep_work("map", Work { chart: bare_grass })
  }

  shelf.keep_work("map", json.decode<Shelf>(older_save).work("map"))
  expect shelf.is_toured("map")
}
