// All that comes of releasing the caboose on a plan, and how much of it the player has seen so far.
import ./level { Level, Plan }
import ./stamps { Stamp, earned }
import ./tour { Postcard }
import ./trip { Ending, Trip, rolled }
import ./village { Stop }

pub type Outing {
  pub readonly trip: Trip,
  pub readonly postcards: List<Postcard>,
  pub readonly missed: List<Stop>,
  stamps: List<Stamp>,
}
  claim every card in @postcards { card.step <= @trip.last_step() }
  claim every later in 0..@postcards.size {
    every earlier in 0..later { @postcards[earlier].step < @postcards[later].step }
  }
  // The verdict never contradicts itself.
  claim @stamps.has(:tour) == (@trip.ending == :shed and @missed.is_empty())

pub fn Outing.new(level: Level, plan: Plan) -> Outing {
  spec built = level.build(plan)
  spec start = result.trip.states[0]
  claim level.is_start(start, built.track, plan)
  claim result.trip.is_true_to(built.track, start, level.shed.at)
  claim result.postcards == tour.postcards(result.trip.states, level.stops)
  claim result.stamps == earned(level, built, result.trip)

  // A village is called missed just if the caboose would never get there, however long it rolled.
  claim every stop: Stop {
    result.missed.has(stop)
      == (level.stops.has(stop) and every steps: Size {
        not stop.covers(rolled(steps, built.track, start, level.shed.at))
      })
  }

  layout = level.build(plan)
  trip = level.release(layout, plan)
  Outing {
    postcards: tour.postcards(trip.states, level.stops),
    missed: tour.missed(trip.states, level.stops),
    stamps: earned(level, layout, trip),
    trip,
  }
}

// Each card arrives as the caboose reaches its village, and no sooner.
pub fn Outing.cards_sent(self, steps: Size) -> Size {
  claim result <= @postcards.size
  claim every i, card in @postcards { (i < result) == (card.step <= steps) }

  @postcards.find_where(card => card.step > steps) else @postcards.size
}

// The ending is kept secret until the caboose gets there.
pub fn Outing.ending_after(self, steps: Size) -> Ending? {
  claim if steps < @trip.last_step() { result is none } else { result == @trip.ending }

  if steps >= @trip.last_step() { @trip.ending } else { none }
}

// A trip that's called back early earns nothing.
pub fn Outing.stamps_after(self, steps: Size) -> List<Stamp> {
  claim if steps < @trip.last_step() { result.is_empty() } else { result == @stamps }

  if @ending_after(steps) is none { [] } else { @stamps }
}
