// What a trip comes to: its strip of postcards, and whether it was a full tour.
import ./caboose { State }
import ./trip { Trip }
import ./village { Stop, Village, village_radius }

pub data Postcard { village: Village, step: Size }

fn village_at(state: State, stops: [Stop]) -> Village? {
  claim (result is none) == every stop in stops { not stop.covers(state) }
  claim result is none or any stop in stops { stop.covers(state) and stop.village == result }

  stops.first_where(stop => stop.covers(state))?.village
}

// Whether a card has been sent by this step, and the latest one is from this village.
spec fn is_latest(strip: [Postcard], village: Village, step: Int) -> Bool {
  strip.size > 0 and strip[0].step <= step and every i in 0..strip.size {
    if strip[i].step <= step and (i + 1 == strip.size or step < strip[i + 1].step) {
      strip[i].village == village
    }
  }
}

spec fn has_every_visit(strip: [Postcard], states: [State], stops: [Stop]) -> Bool {
  every step in 0..states.size {
    if village_at(states[step], stops) is some(village) { is_latest(strip, village, step) }
  }
}

// A village sends a card at each visit, unless it sent the last one too.
pub fn postcards(states: [State], stops: [Stop]) -> List<Postcard> {
  claim every card in result {
    card.step < states.size and village_at(states[card.step], stops) == card.village
  }

  claim has_every_visit(result, states, stops)
  claim every i in 1..result.size {
    result[i - 1].step < result[i].step and result[i - 1].village != result[i].village
  }

  var strip = List<Postcard>()
  for step, state in states {
    invariant every card in strip { card.step < step }

    village = village_at(state, stops) else continue
    if strip.last()?.village != village { strip.push(Postcard { village, step }) }
  }

  strip
}

pub fn missed(states: [State], stops: [Stop]) -> List<Stop> {
  claim every stop: Stop {
    result.has(stop) == (stops.has(stop) and every state in states { not stop.covers(state) })
  }

  // No village is called missed if any part of a rail that was ridden is on its green.
  claim every stop in result {
    every state in states {
      not stop.at.is_near_rail(village_radius, state.from, state.at)
    }
  }

  // They're in the map's order, and none is named more often than it's there.
  claim result == stops.filter(stop => result.has(stop))

  stops.filter(stop => not states.any(state => stop.covers(state)))
}

pub fn is_full_tour(trip: Trip, stops: [Stop]) -> Bool {
  claim result
    == (trip.ending == :shed and every stop in stops {
      any state in trip.states { stop.covers(state) }
    })

  trip.ending == :shed and missed(trip.states, stops).is_empty()
}
