// The three stamps that can be earned on each map. Every one of them takes a full tour.
import ./layout { Layout }
import ./level { Level }
import ./tour { is_full_tour, postcards }
import ./trip { Trip }

pub table Stamp | title: Str {
  tour          | "Grand tour"
  thrift        | "Thrifty"
  wish          | "Special delivery"
}

pub fn earned(level: Level, layout: Layout, trip: Trip) -> List<Stamp> {
  claim result.has(:tour) == is_full_tour(trip, level.stops)
  claim result.has(:tour) or result.is_empty()
  claim result.has(:thrift)
    == (result.has(:tour) and level.meters_drawn(layout) <= level.par_meters)

  spec strip = postcards(trip.states, level.stops)
  claim result.has(:wish)
    == (result.has(:tour)
      and strip.size == level.wish.size
      and every i, card in strip { card.village == level.wish[i] })

  claim result == Stamp.all.filter(stamp => result.has(stamp))

  if not is_full_tour(trip, level.stops) { return [] }
  var stamps: List<Stamp> = [:tour]
  if level.meters_drawn(layout) <= level.par_meters { stamps.push(:thrift) }
  if postcards(trip.states, level.stops).map(card => card.village) == level.wish {
    stamps.push(:wish)
  }

  stamps
}

// What the album holds after a trip. A stamp that has been earned is never lost.
pub fn collected(had: [Stamp], won: [Stamp]) -> List<Stamp> {
  claim every stamp: Stamp { result.has(stamp) == (had.has(stamp) or won.has(stamp)) }

  Stamp.all.filter(stamp => had.has(stamp) or won.has(stamp))
}
