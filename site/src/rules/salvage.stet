// Reads a save a part at a time, so that damage costs only the part that it's in.
import json { Node }
import ./design { amended, bare_grass, longest_title }
import ./level { Plan }
import ./point { Point }
import ./save { Album, Leaf }
import ./shelf { OwnMap, Shelf, Source, most_maps }
import ./stamps { Stamp }

pub type Loss = everything | from_maps(titles: List<Text>)

// `loss` is none if the save is sound.
pub data Salvage { album: Album, loss: Loss? }
pub data ShelfSalvage { shelf: Shelf, loss: Loss? }

const own_names: [Str] = ["source", "leaf", "toured"]
const leaf_names: [Str] = ["plan", "stamps", "cleared"]
const plan_names: [Str] = ["lines", "thrown"]

// A repeated name or deep nesting is damage to one part, and mustn't stop the rest being read.
const tolerant = json.Options { allow_duplicates: true, keep_deeper_raw: true }

pub fn read(text: Str) -> Salvage {
  // Decoding alone would pass over some damage, such as a misspelled name.
  if json.try_decode<Album>(text) is some(album) and json.encode(album) == text {
    return Salvage { album, loss: none }
  }

  read_album(json.parse_with(text, tolerant).root()) catch _ {
    Salvage { album: Album {}, loss: :everything }
  }
}

fn read_album(node: Node) -> Salvage {
  var album = Album {}, damaged = Set<Text>()
  if member(node, "leaves", ["leaves"]) is some(leaves) {
    for entry in leaves.entries() {
      (leaf, is_whole) = read_leaf(entry.value)
      if not is_whole or album.leaves.has(entry.name) { damaged.add(entry.name) }
      _ = album.leaves.get_or_insert(entry.name, leaf)
    }
  }

  Salvage { album, loss: if damaged.is_empty() { none } else { :from_maps(damaged.keys()) } }
}

pub fn read_shelf(text: Str) -> ShelfSalvage {
  if json.try_decode<Shelf>(text) is some(shelf) and json.encode(shelf) == text {
    return ShelfSalvage { shelf, loss: none }
  }

  read_own_maps(json.parse_with(text, tolerant).root()) catch _ {
    ShelfSalvage { shelf: Shelf {}, loss: :everything }
  }
}

fn read_own_maps(node: Node) -> ShelfSalvage {
  var maps = Map<Text, OwnMap>(), damaged = List<Text>()
  if member(node, "maps", ["maps"]) is some(saved) {
    for entry in saved.entries() {
      (found, is_whole) = read_own_map(entry.value)
      has_room = maps.size < most_maps and not maps.has(entry.name)
      if has_room and found is some(own) { maps[entry.name] = own }
      if not has_room or not is_whole { damaged.push(title_in(entry.value) else "a nameless map") }
    }
  }

  ShelfSalvage {
    shelf: Shelf { maps },
    loss: if damaged.is_empty() { none } else { :from_maps(damaged) },
  }
}

fn read_own_map(node: Node) -> (OwnMap?, Bool) {
  sound = member(node, "source", own_names)?.decode<Source>() catch _ { none }
  source = sound else bare_draft(node) else return (none, false)
  var own = OwnMap { source }, is_whole = sound is not none
  {
    if member(node, "leaf", own_names) is some(saved) {
      (leaf, has_all) = read_leaf(saved)
      own.leaf = leaf
      if not has_all { is_whole = false }
    }
  } catch _ {
    is_whole = false
  }

  {
    own.toured = member(node, "toured", own_names)?.decode<u32>()
  } catch _ {
    is_whole = false
  }

  (own, is_whole)
}

// A draft can do without its ground. A finished map can't, nor without its tour.
fn bare_draft(own: Node) -> Source? {
  if own.at("source").get("draft") is none { return none }
  :draft(amended(bare_grass, :retitle(title_in(own) else "")) catch _ { bare_grass })
}

fn title_in(own: Node) -> Text? {
  source = own.at("source")
  design = source.get("draft") else source.at("finished").at("design")
  design.at("title").text(1, longest_title) catch _ { none }
}

// Gives what can be read, and whether that's all of it.
fn read_leaf(node: Node) -> (Leaf, Bool) {
  var leaf = Leaf {}, is_whole = true
  { leaf.plan = read_plan(node, "plan") else Plan {} } catch _ { is_whole = false }

  stamps = read_stamps(node) catch _ { [none] }
  leaf.stamps = stamps.filter_map(stamp => stamp)
  if stamps.has(none) { is_whole = false }

  // A map with track on it has no cleared track to miss.
  if leaf.plan == Plan {} or node.get("cleared") is not none {
    { leaf.cleared = read_plan(node, "cleared") } catch _ { is_whole = false }
  }

  (leaf, is_whole)
}

// Each stamp that can't be read is a none.
fn read_stamps(leaf: Node) -> List<Stamp?> {
  node = member(leaf, "stamps", leaf_names) else return []
  node.items().map(stamp => Stamp.from_name(try stamp.as_text()))
}

fn read_plan(leaf: Node, name: Str) -> Plan? {
  node = try member(leaf, name, leaf_names)
  Plan {
    lines: member(node, "lines", plan_names)?.decode<List<List<Point>>>() else [],
    thrown: member(node, "thrown", plan_names)?.decode<List<Point>>() else [],
  }
}

// Gives none if the member is left out. Fails if it's there twice, or if it's missing from an
// object with a name that isn't `known`, since that may be its own name after damage.
fn member(object: Node, name: Str, known: [Str]) -> Node? {
  count = object.entries().list().count(other => other.name == name)
  if count > 1 { fail object.error("repeats a name") }
  if count == 0 { object.deny_unknown_names(known) }
  object.get(name)
}
