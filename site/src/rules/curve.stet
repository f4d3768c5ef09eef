// Ways to make a path of short straight pieces look like a curve.
import ./point { Point }
import ./vector { Vector, positions, turn_between }

pub fn length(path: [Vector]) -> F64 {
  var total = 0.0
  for i in 1..path.size { total += path[i - 1].distance(path[i]) }
  total
}

// A map unit is a meter.
pub fn meters(line: [Point]) -> F64 { length(line.map(point => Vector.at(point))) }

// The same path and ends, cut into equal pieces that are about `spacing` long.
pub fn evenly_spaced(path: [Vector], spacing: F64) -> List<Vector> {
  pieces = (length(path) / spacing).round().to_int_clamped()
  if pieces < 1 { return path.first_items(1) }

  piece = length(path) / F64(pieces)
  var spaced: List<Vector> = [path[0]], behind = 0.0
  for i in 1..path.size {
    leg = path[i - 1].distance(path[i])
    while spaced.size < pieces and piece * F64(spaced.size) < behind + leg {
      spaced.push(path[i - 1].toward(path[i], (piece * F64(spaced.size) - behind) / leg))
    }

    behind += leg
  }

  spaced + path.last_items(1)
}

// How many degrees the path turns by at one of its inner positions.
fn bend_at(path: [Vector], i: Int) -> F64 {
  turn_between(path[i - 1].heading_to(path[i]), path[i].heading_to(path[i + 1])).abs()
}

pub fn sharpest_bend(path: [Vector]) -> F64 {
  var sharpest = 0.0
  for i in 1..path.size - 1 { sharpest = max(sharpest, bend_at(path, i)) }
  sharpest
}

// Adds a position to a stroke. Going back along the stroke rubs out the part that's retraced.
pub fn continue_stroke(edit stroke: List<Vector>, to: Vector) {
  var way_back = 0.0, previous = to, kept = stroke.size
  for i, position in reverse stroke {
    way_back += position.distance(previous)
    previous = position
    if way_back > 120.0 { break }
    gap = position.distance(to)
    if gap < 14.0 and way_back > gap * 2.0 + 10.0 { kept = i + 1 }
  }

  stroke.truncate(kept)
  stroke.push(to)
}

// Takes the tremble out of a path that was drawn by hand. Its ends stay where they are.
pub fn steadied(take path: List<Vector>) -> List<Vector> {
  for _ in 0..12 {
    for i in 1..path.size - 1 { even_out(edit path, i) }
  }

  path
}

// Widens each bend that's sharper than `limit` degrees. It gives up on a hairpin.
pub fn with_wide_bends(take path: List<Vector>, limit: F64, spacing: F64) -> List<Vector> {
  for _ in 0..10 {
    if sharpest_bend(path) <= limit { break }
    for i in 1..path.size - 1 {
      if bend_at(path, i) > limit { widen(edit path, i) }
    }

    path = evenly_spaced(path, spacing)
  }

  path
}

fn widen(edit path: List<Vector>, bend: Int) {
  for _ in 0..12 {
    for i in max(bend - 5, 1)..min(bend + 6, path.size - 1) { even_out(edit path, i) }
  }
}

// Makes the path bend as much at one position as it does on either side. Simply straightening it
// would pull a U-turn tighter and tighter.
fn even_out(edit path: List<Vector>, i: Int) {
  near = path[i - 1].toward(path[i + 1], 0.5)
  far = if 2 <= i < path.size - 2 { path[i - 2].toward(path[i + 2], 0.5) } else { near }
  path[i] = near + (near - far) / 3.0
}

// A curve that leaves `from` on one heading, and reaches `to` on another.
pub fn sweep(from: Vector, leaving: F64, to: Vector, arriving: F64) -> List<Vector> {
  pull = from.distance(to) * 0.36
  (first, second) = (from + Vector.facing(leaving) * pull, to - Vector.facing(arriving) * pull)
  List.filled_by(17, step => {
    share = F64(step) / 16.0
    middle = first.toward(second, share)
    early = from.toward(first, share).toward(middle, share)
    early.toward(middle.toward(second.toward(to, share), share), share)
  })
}

// A flowing curve that passes through each of the pegs.
pub fn through(pegs: [Vector]) -> List<Vector> {
  var path = pegs.first_items(1).list()
  for i in 1..pegs.size {
    path.extend(sweep(pegs[i - 1], heading_at(pegs, i - 1), pegs[i], heading_at(pegs, i))[1..])
  }

  path
}

// The same, for pegs that are written in the source as "10,20 30,40".
pub fn from_pegs(pegs: Str) -> List<Vector> { through(positions(pegs)) }

pub fn heading_at(path: [Vector], i: Int) -> F64 {
  path[max(i - 1, 0)].heading_to(path[min(i + 1, path.size - 1)])
}

// A closed outline with its corners worn away.
pub fn rounded(take outline: List<Vector>) -> List<Vector> {
  for _ in 0..3 {
    var worn = List<Vector>()
    for i, corner in outline {
      next = outline[(i + 1) % outline.size]
      worn.extend([corner.toward(next, 0.25), corner.toward(next, 0.75)])
    }

    outline = worn
  }

  outline
}
