// Shows that a chart's limits keep its sites on what the track's rules take to be open ground.
part of design

spec fn are_circles_of(found: [Circle], pieces: [Piece], terrain: Terrain) -> Bool {
  (every circle in found {
    any piece in pieces { piece.is_a(terrain) and piece.circle() == circle }
  }) and every piece in pieces { not piece.is_a(terrain) or found.has(piece.circle()) }
}

spec fn is_open_ground(at: Point, lakes: [Circle], islands: [Circle], crags: [Circle]) -> Bool {
  (every crag in crags { not crag.covers(at) })
    and ((every lake in lakes { not lake.covers(at) })
      or any island in islands { island.covers(at) })
}

proof fn site_is_on_open_ground(
  chart: Chart,
  site: Piece,
  lakes: [Circle],
  islands: [Circle],
  crags: [Circle],
) {
  require chart.pieces.has(site)
  require are_circles_of(lakes, chart.pieces, :lake)
  require are_circles_of(islands, chart.pieces, :island)
  require are_circles_of(crags, chart.pieces, :crag)
  claim not site.is_site() or is_open_ground(spot(site.x, site.y), lakes, islands, crags)

  if not site.is_site() { return }
  prove is_well_formed(site) and has_ground(site, chart.pieces)
  prove every other in chart.pieces { other.is_site() or agrees_with_land(other, site) } by {
    circle_agrees(other, site)
  }
}

// The limits measure in meters, and the land in tenths of one.
spec fn agrees_with_land(round: Piece, site: Piece) -> Bool {
  covers = round.circle().covers(spot(site.x, site.y))
  (round.touches(site) or not covers) and (covers or not round.holds(site))
}

proof fn circle_agrees(round: Piece, site: Piece) {
  require is_well_formed(round) and is_well_formed(site)
  claim not site.is_site() or round.is_site() or agrees_with_land(round, site)

  prove spot(site.x, site.y).squared_distance(round.circle().center)
    == 100 * round.squared_distance(site.x, site.y)
}
