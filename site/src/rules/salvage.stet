// Reads a save a part at a time, so that damage costs only the part that it's in.
import json { Json, Node }
import ./album { Album, Leaf }
import ./design { amended, bare_grass, longest_title }
import ./level { Plan }
import ./point { Point }
import ./shelf { OwnMap, Shelf, Source, most_maps }
import ./stamps { Stamp }

pub type Loss = everything | from_maps(titles: List<Text>)

// `loss` is none if the save is sound.
pub data Salvage<T> { kept: T, loss: Loss? }

// What can be read of one part of a save, and whether that's all of it.
data Part<T> { kept: T, is_whole: Bool }

const own_names: [Str] = ["source", "leaf", "toured"]
const leaf_names: [Str] = ["plan", "stamps", "cleared"]
const plan_names: [Str] = ["lines", "thrown"]

// A repeated name or deep nesting is damage to one part, and mustn't stop the rest being read.
const tolerant = json.Options { allow_duplicates: true, keep_deeper_raw: true }

pub fn read_album(text: Str) -> Salvage<Album> { read(text, Album {}, read_leaves) }

pub fn read_shelf(text: Str) -> Salvage<Shelf> { read(text, Shelf {}, read_own_maps) }

// `read_maps` gives what it can read, and the titles of the maps that lost something.
fn read<T: Json + Owned>(
  text: Str,
  take empty: T,
  read_maps: fn(Node) -> (T, List<Text>) fails json.Error,
) -> Salvage<T> {
  // Decoding alone would pass over some damage, such as a misspelled name.
  if json.try_decode<T>(text) is some(kept) and json.encode(kept) == text {
    return Salvage { kept, loss: none }
  }

  (kept, damaged) = read_maps(json.parse_with(text, tolerant).root()) catch _ {
    return Salvage { kept: empty, loss: :everything }
  }

  Salvage { kept, loss: if damaged.is_empty() { none } else { :from_maps(damaged) } }
}

// A part that can't be read is replaced by `empty`.
fn read_part<T: Owned>(take empty: T, read_whole: fn() -> T fails json.Error) -> Part<T> {
  kept = read_whole() catch _ { return Part { kept: empty, is_whole: false } }
  Part { kept, is_whole: true }
}

fn read_leaves(node: Node) -> (Album, List<Text>) {
  var album = Album {}, damaged = Set<Text>()
  if member(node, "leaves", ["leaves"]) is some(saved) {
    for entry in saved.entries() {
      leaf = read_leaf(entry.value)
      if not leaf.is_whole or album.leaves.has(entry.name) { damaged.add(entry.name) }
      _ = album.leaves.get_or_insert(entry.name, leaf.kept)
    }
  }

  (album, damaged.keys())
}

fn read_own_maps(node: Node) -> (Shelf, List<Text>) {
  var maps = Map<Text, OwnMap>(), damaged = List<Text>()
  if member(node, "maps", ["maps"]) is some(saved) {
    for entry in saved.entries() {
      has_room = maps.size < most_maps and not maps.has(entry.name)
      own = if has_room { read_own_map(entry.value) } else { none }
      if own?.is_whole != true { damaged.push(title_in(entry.value) else "a nameless map") }
      if own is some(found) { maps[entry.name] = found.kept }
    }
  }

  (Shelf { maps }, damaged)
}

// Gives none if the map has to be dropped.
fn read_own_map(node: Node) -> Part<OwnMap>? {
  sound = member(node, "source", own_names)?.decode<Source>() catch _ { none }
  source = sound else try bare_draft(node)
  leaf = read_own_leaf(node) catch _ { Part { kept: Leaf {}, is_whole: false } }
  toured = read_part(none, () => member(node, "toured", own_names)?.decode<u32>())
  Part {
    kept: OwnMap { source, leaf: leaf.kept, toured: toured.kept },
    is_whole: sound is not none and leaf.is_whole and toured.is_whole,
  }
}

fn read_own_leaf(own: Node) -> Part<Leaf> {
  read_leaf(member(own, "leaf", own_names) else return Part { kept: Leaf {}, is_whole: true })
}

// A draft can do without its ground. A finished map can't, nor without its tour.
fn bare_draft(own: Node) -> Source? {
  if own.at("source").get("draft") is none { return none }
  :draft(amended(bare_grass, :retitle(title_in(own) else "")) catch _ { bare_grass })
}

fn title_in(own: Node) -> Text? {
  source = own.at("source")
  design = source.get("draft") else source.at("finished").at("design")
  design.at("title").text(1, longest_title) catch _ { none }
}

fn read_leaf(node: Node) -> Part<Leaf> {
  plan = read_part(Plan {}, () => read_plan(node, "plan") else Plan {})
  stamps = read_stamps(node) catch _ { [none] }

  // A map with track on it has no cleared track to miss.
  may_have_cleared = plan.kept == Plan {} or node.get("cleared") is not none
  cleared = read_part(none, () => if may_have_cleared { read_plan(node, "cleared") } else { none })
  Part {
    kept: Leaf { plan: plan.kept, stamps: stamps.filter_map(it => it), cleared: cleared.kept },
    is_whole: plan.is_whole and not stamps.has(none) and cleared.is_whole,
  }
}

// Each stamp that can't be read is a none.
fn read_stamps(leaf: Node) -> List<Stamp?> {
  node = member(leaf, "stamps", leaf_names) else return []
  node.items().map(stamp => Stamp.from_name(try stamp.as_text()))
}

fn read_plan(leaf: Node, name: Str) -> Plan? {
  node = try member(leaf, name, leaf_names)
  Plan {
    lines: member(node, "lines", plan_names)?.decode<List<List<Point>>>() else [],
    thrown: member(node, "thrown", plan_names)?.decode<List<Point>>() else [],
  }
}

// Gives none if the member is left out. Fails if it's there twice, or if it's missing from an
// object with a name that isn't `known`, since that may be its own name after damage.
fn member(object: Node, name: Str, known: [Str]) -> Node? {
  count = object.entries().list().count(other => other.name == name)
  if count > 1 { fail object.error("repeats a name") }
  if count == 0 { object.deny_unknown_names(known) }
  object.get(name)
}
