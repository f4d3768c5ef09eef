import json { Sample }
import ./point { spot }

fn plan(y: Int) -> Plan {
  Plan { lines: [[spot(450, y), spot(500, y)]], thrown: [spot(450, y)] }
}

fn three_maps() -> Album {
  var album = Album {}
  album.leaves["1"] = Leaf { plan: plan(10), stamps: [:tour] }
  album.leaves["2"] = Leaf { plan: plan(20), stamps: [:tour, :wish] }
  album.leaves["3"] = Leaf { cleared: plan(30), stamps: [:tour, :thrift] }
  album
}

test "whatever the page saves reads back whole, at once or a part at a time" (album: Album) {
  text = json.encode(album)
  expect [text, json.pretty(text)].all(form => read(form) == Salvage { album, loss: none })
}

test "parts may be left out, and a later version's extra ones are skipped" {
  text = each(
    `{}`,
    `{"leaves":{"1":{},"2":{"plan":{}}},"version":2}`,
    `{"leaves":{"1":{"plan":{"lines":[[]],"thrown":[],"color":1},"stamps":["tour"],"note":{}}}}`,
  )
  expect read(text) == Salvage { album: json.decode<Album>(text), loss: none }
}

test "a save that's cut short anywhere, or isn't an album, is wholly lost" {
  text = json.encode(three_maps())
  cuts = List.filled_by(text.size, size => Text(text.first_bytes(size)))
  for bad in cuts + ["null", "[]", `{"leaves":7}`, `{"leaves":null}`, `{"leavez":{}}`] {
    expect read(bad) == Salvage { album: Album {}, loss: :everything }
  }
}

// The path to every value in a node.
fn paths(node: Node) -> List<List<Text>> {
  var found: List<List<Text>> = [[]]
  match node.value() {
    :list(items) => for i, item in items.list() {
      for path in paths(item) { found.push(["{i}"] + path) }
    }
    :object(members) => for entry in members {
      for path in paths(entry.value) { found.push([Text(entry.name)] + path) }
    }
    else => {}
  }

  found
}

fn damaged_at(title: Str, path: [Text], value: json.Tree) -> Text {
  var tree = json.parse(json.encode(three_maps())).tree()
  expect tree.put_at(["leaves", title] + path.map(step => step[..]), value)
  tree.json()
}

fn leaf_paths(title: Str) -> List<List<Text>> {
  paths(json.parse(json.encode(three_maps())).at("leaves").at(title))
}

test "a bad value anywhere in a map costs just the plan, the stamp or the Undo that it's in" {
  (title, bad) = (each("2", "3"), each(`"oops"`, "null", "-1", "1.5", "1e999", "true", "[7]"))
  for path in leaf_paths(title) {
    var album = three_maps()
    edit leaf = album.leaves.get(title) else panic("it's one of the three")
    match path.join("/") {
      "" => leaf = Leaf {}
      "stamps" => leaf.stamps = []
      "stamps/0" => _ = leaf.stamps.remove(0)
      "stamps/1" => _ = leaf.stamps.remove(1)
      else => if path[0] == "plan" { leaf.plan = Plan {} } else { leaf.cleared = none }
    }

    text = damaged_at(title, path, json.parse(bad).tree())
    expect read(text) == Salvage { album, loss: :from_maps([title]) }
  }
}

test "no value in one map's part costs another anything, or is dropped in silence" (value: Sample) {
  for path in leaf_paths("2") {
    text = damaged_at("2", path, value.tree())
    found = read(text)
    expect ["1", "3"].all(title => found.album.leaves.get(title) == three_maps().leaves.get(title))
    expect found.loss == :from_maps(["2"])
      or (found.loss is none and json.try_decode<Album>(text) == found.album)
  }
}

test "a name that's damaged or repeated is reported, for each map that has one" {
  (name, titles) = each(
    ("plan", "1 2 3"),
    ("lines", "1 2 3"),
    ("thrown", "1 2 3"),
    ("x", "1 2 3"),
    ("stamps", "1 2 3"),
    ("cleared", "3"),
  )
  key = "\"{name}\":"
  found = read(json.encode(three_maps()).replace(key, each(`"z":`, "{key}[],{key}")))
  expect found.loss is some(:from_maps(named)) and named.join(" ") == titles
}

test "a title that's repeated, or deep nesting, costs the other maps nothing" {
  deep = "[".repeat(20_000) + "]".repeat(20_000)
  extra = each(`"3":{}`, `"4":{"plan":{"lines":` + deep + "}}")
  found = read(json.encode(three_maps()).replace("}}}}", "}},{extra}}}"))
  expect three_maps().leaves.all((title, leaf) => found.album.leaves.get(title) == leaf)
  expect found.loss == :from_maps([extra[1..2]])
}
