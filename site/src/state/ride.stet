// Plays a trip back. The whole trip is worked out at the release, so the frame rate can't change
// it.
import ./editor
import ./game
import ./offers
import ./pen
import ./saves
import ../rules/outing { Outing }

pub table Speed | label: Str | rails_a_second: F64 {
  amble         | "1×"       | 18.0
  hurry         | "3×"       | 54.0
  bolt          | "8×"       | 144.0
}

// This is none while the caboose waits in the yard.
var outing: Outing? = none

// How many rails the caboose has rolled. On an endless trip, it goes on growing.
var rolled = 0.0

pub var speed = Speed.amble
pub var is_paused = false

live last_step = @outing?.trip.last_step() else 0
live steps_rolled = @rolled.floor().to_int_clamped()
live cards_sent = @outing?.cards_sent(@steps_rolled) else 0

pub live is_out = @outing is not none
pub live ending = @outing?.ending_after(@steps_rolled)
pub live is_underway = @is_out and @ending is none
pub live strip = @outing?.postcards.first_items(@cards_sent).map(card => card.village) else []
pub live missed = @outing?.missed else []
pub live stamps_won = @outing?.stamps_after(@steps_rolled) else []
pub live is_won = @stamps_won.has(:tour)

pub live repeat = if @ending is some(:endless(since)) {
  @outing?.trip.state_after(since)
} else {
  none
}

// The caboose is `between` of the way from its state `now` to the `next` one.
pub live now = @outing?.trip.state_after(@steps_rolled) else game.start
pub live next = @outing?.trip.state_after(@steps_rolled + 1) else game.start
pub live between = @rolled - @rolled.floor()

pub fn release() {
  pen.cancel()
  editor.set_on(false)
  recall()
  @outing = Outing(game.level, game.plan)
}

pub fn recall() {
  @outing = none
  @rolled = 0.0
  @is_paused = false
}

pub fn toggle_pause() { @is_paused = not @is_paused }

pub fn set_speed(chosen: Speed) { @speed = chosen }

pub fn skip_to_end() {
  @rolled = max(@rolled, F64(@last_step))
  @is_paused = false
}

task reward_tour {
  run while @is_won

  // A save first follows any of another tab's, which can end this trip or close its map. So these
  // are read before either save, and the tour is noted while the track is still the one it took.
  (map, stamps, is_draft) = (game.id, copy @stamps_won, game.is_draft)
  offers.consider_tour(@strip.size)
  if not is_draft { saves.add_stamps(map, stamps) }
}

task roll_on {
  run while @is_out and not @is_paused and @ending != :shed

  var last_frame = await Window.next_frame()
  loop {
    frame = await Window.next_frame()

    // A hidden tab gets no frames, so a long gap counts as a short one.
    @rolled += min(frame - last_frame, 100.0) / 1000.0 * @speed.rails_a_second
    last_frame = frame
  }
}
