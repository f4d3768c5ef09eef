// Chooses where the trees, the ripples and the houses go.
import random
import ../rules/land { Land }
import ../rules/level { Level }
import ../rules/point { Point, map_height, map_width, spot }
import ../rules/vector { Vector }

// These depend only on the level, so that a map always looks the same.
fn sites(level: Level, count: Int) -> List<Point> {
  var dice = random.new(level.shed.at.x + level.yard.at.y)
  List.filled_by(count, _ => spot(dice.below(map_width), dice.below(map_height)))
}

fn surroundings(site: Point) -> List<Point> {
  List.filled_by(6, i => (Vector.at(site) + Vector.facing(F64(i * 60)) * 20.0).point())
}

pub fn trees(level: Level) -> List<Point> {
  land = level.land()
  wooded = sites(level, 420).filter(site => is_in_grove(site) and is_open(site, land))
  clear = wooded.filter(site => level.stops.all(stop => not site.is_within(76, stop.at)))
  clear.sorted_by(site => site.y)
}

// Two slow waves across the map gather the trees where both are high.
fn is_in_grove(site: Point) -> Bool {
  at = Vector.at(site)
  (at.x / 53.0 + at.y / 170.0).sin() + (at.y / 41.0 - at.x / 210.0).cos() > 0.6
}

fn is_open(site: Point, land: Land) -> Bool {
  surroundings(site).all(point => not land.is_wet(point) and not land.is_blocked(point))
}

pub fn ripples(level: Level) -> List<Point> {
  land = level.land()
  sites(level, 70).filter(site => surroundings(site).all(point => land.is_wet(point)))
}

// The places for a village's landmark and then its houses, with the roomiest first.
pub fn plots(middle: Point, track: [Point]) -> List<Vector> {
  headings = [-90.0, 165.0, 20.0, 115.0, 65.0, -150.0, -30.0]
  ring = headings.map(heading => Vector.at(middle) + Vector.facing(heading) * 29.0)

  // The landmark is tall, so it needs room above its plot as well, and that has to be on the map.
  above = Vector(0, -20)
  landmark = ring.sorted_by(
    plot => (plot.y < 38.0, is_built_over(plot, track), is_built_over(plot + above, track))
  )[0]
  others = ring.filter(plot => plot != landmark)
  [landmark]
    + others.sorted_by(plot => (is_built_over(plot, track), plot.distance(landmark + above) < 18.0))
}

fn is_built_over(plot: Vector, track: [Point]) -> Bool {
  site = plot.point()
  track.any(joint => joint.is_within(17, site))
}
