import random
import ./charts { charted, recipe_with, round, straight_line, straight_puzzle }
import ./design { amended, bare_grass }
import ./layout { Allowance }
import ./point { spot }

test "the very same finished map is found again, even on a full shelf, but no other map is" {
  var shelf = Shelf {}
  plain: Source = :finished(straight_puzzle("Plain"))
  roomier =
    recipe_with([:retitle("Plain"), :allow(Allowance { forks: 3, bridges: 1 })], [straight_line])
  expect shelf.add("plain", plain) == "plain"
  expect shelf.add("roomier", :finished(Puzzle(roomier))) == "roomier"
  for i in 2..20 { expect shelf.add("{i}", :draft(bare_grass)) == "{i}" }
  expect shelf.add("again", plain) == "plain"
  expect shelf.add(
    "extra",
    each(Source.draft(bare_grass), :finished(straight_puzzle("Other"))),
  ) fails Full {}
  expect shelf.maps.size == 20
}

test "the maps keep their order when one is deleted, and late work doesn't bring it back" {
  var shelf = Shelf {}
  for id in ["a", "b", "c", "d"] { _ = shelf.add(id, :draft(bare_grass)) }
  shelf.remove("b")
  shelf.keep_work("b", Work { chart: bare_grass })
  shelf.add_stamps("b", [:tour])
  expect shelf.maps.keys() == ["a", "c", "d"]
}

test "only a draft can be edited, and only a finished map has stamps" {
  var shelf = Shelf {}
  for (id, source) in [
    ("draft", Source.draft(bare_grass)),
    ("done", :finished(straight_puzzle("Plain"))),
  ] {
    _ = shelf.add(id, source)
    shelf.keep_work(id, Work { chart: charted([:retitle("Edited")]) })
    shelf.add_stamps(id, [:tour])
  }

  expect shelf.maps.values().map(own => Text(own.source.title())) == ["Edited", "Plain"]
  expect shelf.stamps("draft").is_empty() and shelf.stamps("done") == [:tour]
  expect json.try_decode<Shelf>(json.encode(shelf)) == shelf
}

// An older page saved this after a tour, with a crag added before a lake, and the right fork set
// before the left.
const older_save = `{"maps":{"map":{"source":{"draft":{"title":"Untitled","pieces":[{"kind":{"yard":"east"},"x":60,"y":300},{"kind":{"shed":"west"},"x":900,"y":300},{"kind":{"village":"millbrook"},"x":480,"y":300},{"kind":{"round":["crag",50]},"x":700,"y":120},{"kind":{"round":["lake",50]},"x":300,"y":120}],"allowance":{"forks":2,"bridges":1}}},"leaf":{"plan":{"lines":[],"thrown":[{"x":6000,"y":3000},{"x":3000,"y":3000}]},"stamps":[]},"toured":3370171487}}}`

test "a tour stands just while the same forks are set and the same pieces are there" {
  var dice = random.new(each(0..40)), shelf = json.decode<Shelf>(older_save)
  forks = [spot(300, 300), spot(600, 300), spot(300, 400)]
  pieces = [
    round(:crag, 50, 700, 120), round(:lake, 50, 300, 120), round(:lake, 60, 300, 120),
    round(:island, 50, 300, 120),
  ]

  // Whether each fork is set, and then whether each piece is there.
  var model: List<Bool> = [true, true, false, true, true, false, false]
  var toured = model, last = 0
  for _ in 0..100 {
    expect shelf.is_toured("map") == (model == toured)
    var work = shelf.work("map")
    if dice.below(8) == 0 {
      shelf.note_tour("map", work)
      toured = model
    }

    // A step is often taken back at once, since a long walk would seldom return.
    step = if dice.below(2) == 0 { last } else { dice.below(model.size) }
    chart = work.chart else panic("it's a draft")
    if step < forks.size {
      work.plan = level_of(chart).edited(work.plan, :flip(forks[step]))
    } else {
      piece = pieces[step - forks.size]
      work.chart = amended(chart, if model[step] { :remove(piece) } else { :add(piece) })
    }

    shelf.keep_work("map", work)
    model[step] = not model[step]
    last = step
  }
}
