// The ground of a player's own map, and the limits that it has to keep.
import unicode
import ./hint { no_hint }
import ./land { Circle }
import ./layout { Allowance }
import ./level { Level, Terminus }
import ./piece { Piece, Terrain, grid }
import ./point { Point, spot }
import ./village { Stop }

part proofs/design

pub const most_forks = 5
pub const most_bridges = 7
pub const longest_title = 30
const most_villages = 6
const most_rounds = 20
const least_radius = 30
const most_radius = 300
const least_gap = 160

pub data Design { title: Text, pieces: List<Piece>, allowance: Allowance }

// A design that keeps every limit.
pub type Chart = Design where it.fault() is none

pub type Fault =
  | title
  | allowance
  | termini
  | no_village
  | too_many_villages
  | repeated_village
  | too_many_rounds
  | radius
  | off_map
  | off_grid
  | too_close
  | on_crag
  | in_water

pub type Amendment =
  | add(Piece)
  | replace(before: Piece, after: Piece)
  | remove(Piece)
  | retitle(Text)
  | allow(Allowance)

pub const bare_grass: Chart = Design {
  title: "Untitled",
  pieces: [
    Piece { kind: :yard(:east), x: 60, y: 300 },
    Piece { kind: :shed(:west), x: 900, y: 300 },
    Piece { kind: :village(:millbrook), x: 480, y: 300 },
  ],
  allowance: Allowance { forks: 2, bridges: 1 },
}

// All that's asked of a design.
pub spec fn Design.keeps_limits(self) -> Bool {
  1 <= @title.char_count() <= 30
    and unicode.trim(@title) == @title
    and @allowance.forks <= 5
    and @allowance.bridges <= 7
    and @pieces.count(it => it.kind is :yard(_)) == 1
    and @pieces.count(it => it.kind is :shed(_)) == 1
    and 1 <= @pieces.count(it => it.kind is :village(_)) <= 6
    and @pieces.count(it => not it.is_site()) <= 20
    and (every piece in @pieces { is_well_formed(piece) })
    and (every piece in @pieces { not piece.is_site() or has_ground(piece, @pieces) })
    and every later in 0..@pieces.size {
      every earlier in 0..later { are_apart(@pieces[earlier], @pieces[later]) }
    }
}

pub spec fn is_well_formed(piece: Piece) -> Bool {
  piece.is_on_map()
    and piece.x % 10 == 0
    and piece.y % 10 == 0
    and if piece.kind is :round(_, radius) { 30 <= radius <= 300 and radius % 10 == 0 }
}

spec fn has_ground(site: Piece, pieces: [Piece]) -> Bool {
  (every crag in pieces { not (crag.is_a(:crag) and crag.touches(site)) })
    and ((every lake in pieces { not (lake.is_a(:lake) and lake.touches(site)) })
      or any island in pieces { island.is_a(:island) and island.holds(site) })
}

spec fn are_apart(a: Piece, b: Piece) -> Bool {
  if a.is_site() and b.is_site() {
    (a.x - b.x) * (a.x - b.x) + (a.y - b.y) * (a.y - b.y) >= 160 * 160
      and not (a.kind is :village(_) and a.kind == b.kind)
  }
}

// The first limit that it breaks.
pub fn Design.fault(self) -> Fault? {
  claim (result is none) == @keeps_limits()

  if @title.is_empty() or @title.char_count() > longest_title { return :title }
  if unicode.trim(@title) != @title { return :title }
  if @allowance.forks > most_forks or @allowance.bridges > most_bridges { return :allowance }
  if @pieces.count(it => it.kind is :yard(_)) != 1 { return :termini }
  if @pieces.count(it => it.kind is :shed(_)) != 1 { return :termini }
  villages = @pieces.count(it => it.kind is :village(_))
  if villages == 0 { return :no_village }
  if villages > most_villages { return :too_many_villages }
  if @pieces.count(it => not it.is_site()) > most_rounds { return :too_many_rounds }

  // Nothing can be measured until each piece is known to be on the map.
  for piece in @pieces {
    if own_fault(piece) is some(fault) { return fault }
  }

  for i, piece in @pieces {
    invariant every j in 0..i { not @pieces[j].is_site() or has_ground(@pieces[j], @pieces) }
    invariant every later in 0..i {
      every earlier in 0..later { are_apart(@pieces[earlier], @pieces[later]) }
    }

    if piece.is_site() and site_fault(piece, @pieces[..i], @pieces) is some(fault) { return fault }
  }

  none
}

fn own_fault(piece: Piece) -> Fault? {
  claim (result is none) == is_well_formed(piece)

  if not piece.is_on_map() { return :off_map }
  if piece.x % grid != 0 or piece.y % grid != 0 { return :off_grid }
  :round(_, radius) = piece.kind else return none
  if radius < least_radius or radius > most_radius { return :radius }
  if radius % grid != 0 { :off_grid } else { none }
}

fn site_fault(site: Piece, earlier: [Piece], pieces: [Piece]) -> Fault? {
  require site.is_site()
  claim (result is none)
    == (has_ground(site, pieces) and every other in earlier { are_apart(other, site) })

  if site.kind is :village(_) and earlier.any(it => it.kind == site.kind) {
    return :repeated_village
  }

  if earlier.any(
    it => it.is_site() and it.squared_distance(site.x, site.y) < least_gap * least_gap
  ) {
    return :too_close
  }

  if pieces.any(it => it.is_a(:crag) and it.touches(site)) { return :on_crag }
  is_by_lake = pieces.any(it => it.is_a(:lake) and it.touches(site))
  is_on_island = pieces.any(it => it.is_a(:island) and it.holds(site))
  if is_by_lake and not is_on_island { :in_water } else { none }
}

// The design with the change made, whatever the limits say.
pub fn Design.with_change(self, change: Amendment) -> Design {
  var design = self
  match change {
    :add(piece) => design.pieces.push(piece)
    :replace(before, after) => if @pieces.find(before) is some(i) { design.pieces[i] = after }
    :remove(piece) => if @pieces.find(piece) is some(i) { _ = design.pieces.remove(i) }
    :retitle(title) => design.title = unicode.trim(title)
    :allow(allowance) => design.allowance = allowance
  }

  design
}

pub fn amended(chart: Chart, change: Amendment) -> Chart {
  // No edit is refused without cause, and none gets past a limit.
  claim succeeds == chart.with_change(change).keeps_limits()
  claim if succeeds { result == chart.with_change(change) }

  design = chart.with_change(change)
  if design.fault() is some(fault) { fail fault }
  design
}

// The map to play on. It has no goals yet.
pub fn level_of(chart: Chart) -> Level {
  claim result.allowance == chart.allowance

  // Nobody is left with a village in a lake or under a crag.
  claim every stop in result.stops {
    not result.land().is_wet(stop.at) and every crag in result.crags { not crag.covers(stop.at) }
  }

  (lakes, islands, crags) = (circles(chart, :lake), circles(chart, :island), circles(chart, :crag))
  stops = chart.pieces.filter_map(stop)
  prove every stop in stops {
    any site in chart.pieces { site.is_site() and stop.at == spot(site.x, site.y) }
  }

  prove every site in chart.pieces {
    not site.is_site() or is_open_ground(spot(site.x, site.y), lakes, islands, crags)
  } by {
    site_is_on_open_ground(chart, site, lakes, islands, crags)
  }

  Level {
    title: chart.title,
    brief: "Your draft. Shape it, and then tour it.",
    yard: terminus(chart.pieces.first_where(it => it.kind is :yard(_))),
    shed: terminus(chart.pieces.first_where(it => it.kind is :shed(_))),
    stops,
    lakes,
    islands,
    crags,
    allowance: chart.allowance,
    par_meters: 0,
    wish: [],
    hint: no_hint,
  }
}

fn terminus(found: Piece?) -> Terminus {
  match found {
    some(Piece { kind: :yard(way) | :shed(way), x, y }) => Terminus {
      at: spot(x, y),
      heading: way.heading,
    }
    else => panic("a chart has a yard and a shed")
  }
}

fn stop(piece: Piece) -> Stop? {
  :village(village) = piece.kind else return none
  Stop { village, at: spot(piece.x, piece.y) }
}

fn circles(chart: Chart, terrain: Terrain) -> List<Circle> {
  claim are_circles_of(result, chart.pieces, terrain)

  chart.pieces.filter(it => it.is_a(terrain)).map(it => it.circle())
}
