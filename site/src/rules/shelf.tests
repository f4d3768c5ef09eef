import ./charts { charted, recipe_with, straight_line, straight_puzzle }
import ./design { bare_grass }
import ./layout { Allowance }

test "the very same finished map is found again, even on a full shelf, but no other map is" {
  var shelf = Shelf {}
  plain: Source = :finished(straight_puzzle("Plain"))
  roomier =
    recipe_with([:retitle("Plain"), :allow(Allowance { forks: 3, bridges: 1 })], [straight_line])
  expect shelf.add("plain", plain) == "plain"
  expect shelf.add("roomier", :finished(Puzzle(roomier))) == "roomier"
  for i in 2..20 { expect shelf.add("{i}", :draft(bare_grass)) == "{i}" }
  expect shelf.add("again", plain) == "plain"
  expect shelf.add(
    "extra",
    each(Source.draft(bare_grass), :finished(straight_puzzle("Other"))),
  ) fails Full {}
  expect shelf.maps.size == 20
}

test "the maps keep their order when one is deleted, and late work doesn't bring it back" {
  var shelf = Shelf {}
  for id in ["a", "b", "c", "d"] { _ = shelf.add(id, :draft(bare_grass)) }
  shelf.remove("b")
  shelf.keep_work("b", Work { chart: bare_grass })
  shelf.add_stamps("b", [:tour])
  expect shelf.maps.keys() == ["a", "c", "d"]
}

test "only a draft can be edited, and only a finished map has stamps" {
  var shelf = Shelf {}
  for (id, source) in [
    ("draft", Source.draft(bare_grass)),
    ("done", :finished(straight_puzzle("Plain"))),
  ] {
    _ = shelf.add(id, source)
    shelf.keep_work(id, Work { chart: charted([:retitle("Edited")]) })
    shelf.add_stamps(id, [:tour])
  }

  expect shelf.maps.values().map(own => Text(own.source.title())) == ["Edited", "Plain"]
  expect shelf.stamps("draft").is_empty() and shelf.stamps("done") == [:tour]
  expect json.try_decode<Shelf>(json.encode(shelf)) == shelf
}
