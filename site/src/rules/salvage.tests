import json { Sample }
import ./charts { charted, chopped_line, round, straight_puzzle }
import ./journal { Work }
import ./point { spot }

fn plan(y: Int) -> Plan {
  Plan { lines: [[spot(450, y), spot(500, y)]], thrown: [spot(450, y)] }
}

fn three_maps() -> Album {
  var album = Album {}
  album.leaves["1"] = Leaf { plan: plan(10), stamps: [:tour] }
  album.leaves["2"] = Leaf { plan: plan(20), stamps: [:tour, :wish] }
  album.leaves["3"] = Leaf { cleared: plan(30), stamps: [:tour, :thrift] }
  album
}

test "whatever the page saves reads back whole, at once or a part at a time" (album: Album) {
  text = json.encode(album)
  expect [text, json.pretty(text)].all(
    form => read_album(form) == Salvage { kept: album, loss: none }
  )
}

test "parts may be left out, and a later version's extra ones are skipped" {
  text = each(
    `{}`,
    `{"leaves":{"1":{},"2":{"plan":{}}},"version":2}`,
    `{"leaves":{"1":{"plan":{"lines":[[]],"thrown":[],"color":1},"stamps":["tour"],"note":{}}}}`,
  )
  expect read_album(text) == Salvage { kept: json.decode<Album>(text), loss: none }
}

test "a save that's cut short anywhere, or isn't an album, is wholly lost" {
  text = json.encode(three_maps())
  cuts = List.filled_by(text.size, size => Text(text.first_bytes(size)))
  for bad in cuts + ["null", "[]", `{"leaves":7}`, `{"leaves":null}`, `{"leavez":{}}`] {
    expect read_album(bad) == Salvage { kept: Album {}, loss: :everything }
  }
}

// The path to every value in a node.
fn paths(node: Node) -> List<List<Text>> {
  var found: List<List<Text>> = [[]]
  match node.value() {
    :list(items) => for i, item in items.list() {
      for path in paths(item) { found.push(["{i}"] + path) }
    }
    :object(members) => for entry in members {
      for path in paths(entry.value) { found.push([Text(entry.name)] + path) }
    }
    else => {}
  }

  found
}

fn damaged_at(title: Str, path: [Text], value: json.Tree) -> Text {
  var tree = json.parse(json.encode(three_maps())).tree()
  expect tree.put_at(["leaves", title] + path.map(step => step[..]), value)
  tree.json()
}

fn leaf_paths(title: Str) -> List<List<Text>> {
  paths(json.parse(json.encode(three_maps())).at("leaves").at(title))
}

test "a bad value anywhere in a map costs just the plan, the stamp or the Undo that it's in" {
  (title, bad) = (each("2", "3"), each(`"oops"`, "null", "-1", "1.5", "1e999", "true", "[7]"))
  for path in leaf_paths(title) {
    var album = three_maps()
    edit leaf = album.leaves.get(title) else panic("it's one of the three")
    match path.join("/") {
      "" => leaf = Leaf {}
      "stamps" => leaf.stamps = []
      "stamps/0" => _ = leaf.stamps.remove(0)
      "stamps/1" => _ = leaf.stamps.remove(1)
      else => if path[0] == "plan" { leaf.plan = Plan {} } else { leaf.cleared = none }
    }

    text = damaged_at(title, path, json.parse(bad).tree())
    expect read_album(text) == Salvage { kept: album, loss: :from_maps([title]) }
  }
}

test "no value in one map's part costs another anything, or is dropped in silence" (value: Sample) {
  for path in leaf_paths("2") {
    text = damaged_at("2", path, value.tree())
    found = read_album(text)
    expect ["1", "3"].all(title => found.kept.leaves.get(title) == three_maps().leaves.get(title))
    expect found.loss == :from_maps(["2"])
      or (found.loss is none and json.try_decode<Album>(text) == found.kept)
  }
}

test "a name that's damaged or repeated is reported, for each map that has one" {
  (name, titles) = each(
    ("plan", "1 2 3"),
    ("lines", "1 2 3"),
    ("thrown", "1 2 3"),
    ("x", "1 2 3"),
    ("stamps", "1 2 3"),
    ("cleared", "3"),
  )
  key = "\"{name}\":"
  found = read_album(json.encode(three_maps()).replace(key, each(`"z":`, "{key}[],{key}")))
  expect found.loss is some(:from_maps(named)) and named.join(" ") == titles
}

test "a title that's repeated, or deep nesting, costs the other maps nothing" {
  deep = "[".repeat(20_000) + "]".repeat(20_000)
  extra = each(`"3":{}`, `"4":{"plan":{"lines":` + deep + "}}")
  found = read_album(json.encode(three_maps()).replace("}}}}", "}},{extra}}}"))
  expect three_maps().leaves.all((title, leaf) => found.kept.leaves.get(title) == leaf)
  expect found.loss == :from_maps([extra[1..2]])
}

fn three_own_maps() -> Shelf {
  pond = charted([:retitle("Pond"), :add(round(:lake, 50, 300, 300))])
  var maps = Map<Text, OwnMap>()
  maps["a"] = OwnMap { source: :draft(pond), leaf: Leaf { cleared: plan(10) }, toured: 7 }
  for (id, title) in [("b", "Plain"), ("c", "Other")] {
    leaf = Leaf { plan: plan(20), stamps: [:tour] }
    maps[id] = OwnMap { source: :finished(straight_puzzle(title)), leaf, toured: 8 }
  }

  Shelf { maps }
}

test "my maps read back whole, or are wholly lost if they're cut short" {
  shelf = three_own_maps()
  text = json.encode(shelf)
  for form in [text, json.pretty(text)] {
    expect read_shelf(form) == Salvage { kept: shelf, loss: none }
  }

  for bad in [text.first_bytes(text.size - 1), "", `{"maps":null}`, `{"mapz":{}}`] {
    expect read_shelf(bad) == Salvage { kept: Shelf {}, loss: :everything }
  }
}

test "a bad value anywhere in one of my maps costs just the part that it's in, and names the map" {
  ((id, title), bad) = (each(("a", "Pond"), ("b", "Plain")), each("null", "-1", "true", "[7]"))
  sound = three_own_maps()
  whole = json.parse(json.encode(sound))
  for path in paths(whole.at("maps").at(id)) {
    place = path.join("/")

    // This null reads as the empty list that was there.
    if bad == "null" and place == "source/finished/tour/thrown" { continue }
    var tree = whole.tree(), maps = sound.maps
    expect tree.put_at(["maps", id] + path.map(step => step[..]), json.parse(bad).tree())
    has_title =
      not ["source/draft/title", "source/finished/design/title"].any(it => it.starts_with(place))
    edit own = maps.get(id) else panic("it's one of the three")
    match path.first_items(2).join("/") {
      "toured" => own.toured = none
      "leaf" => own.leaf = Leaf {}
      "leaf/plan" => own.leaf.plan = Plan {}
      "leaf/stamps" => own.leaf.stamps = []
      "leaf/cleared" => own.leaf.cleared = none
      "source/draft" =>
        own.source = :draft(if has_title { charted([:retitle(title)]) } else { bare_grass })
      else => maps.retain((other, _) => other != id)
    }

    loss: Loss = :from_maps([if has_title { title } else { "a nameless map" }])
    expect read_shelf(tree.json()) == Salvage { kept: Shelf { maps }, loss }
  }
}

test "a saved map that breaks a limit, or can't be solved any more, is damaged" {
  text = json.encode(three_own_maps())
  unsolved = read_shelf(text.replace(`"x":480,"y":300`, `"x":480,"y":100`))
  expect unsolved.kept.maps.keys() == ["a"] and unsolved.loss == :from_maps(["Plain", "Other"])
  flooded = read_shelf(text.replace(`["lake",50]`, `["lake",200]`))
  expect flooded.kept.work("a") == Work { cleared: plan(10), chart: charted([:retitle("Pond")]) }
  expect flooded.loss == :from_maps(["Pond"])
}

test "a saved map whose tour has over 1,000 rails is dropped as damaged" {
  var tree = json.parse(json.encode(three_own_maps())).tree()
  for (id, rails) in [("b", 1001), ("c", 1000)] {
    tour = json.parse(json.encode(chopped_line(rails).lines)).tree()
    expect tree.put_at(["maps", id, "source", "finished", "tour", "lines"], tour)
  }

  found = read_shelf(tree.json())
  expect found.kept.maps.keys() == ["a", "c"] and found.loss == :from_maps(["Plain"])
}

test "a map whose id is repeated, or that's past the twentieth, is reported" {
  own = json.encode(Shelf {
    maps: Map.of(["a"], id => (Text(id), OwnMap { source: :draft(bare_grass) })),
  })

  entry = own[`{"maps":{"a":`.size..own.size - 2]
  for (ids, kept) in [(List.filled(2, 0), 1), (List.filled_by(21, i => i), 20)] {
    found = read_shelf(`{"maps":{` + ids.map(id => "\"{id}\":{entry}").join(",") + "}}")
    expect found.kept.maps.size == kept and found.loss == :from_maps(["Untitled"])
  }
}
