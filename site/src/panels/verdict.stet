// The last card of the strip.
import ../rules/atlas
import ../rules/trip { Ending }
import ../state/game
import ../state/ride

pub view Verdict(ending: Ending) {
  <div class="verdict" class.won={ride.is_won}>
    if ride.is_won {
      <h3>"A grand tour!"</h3>
      <p>
        "Every village seen, and safe in the shed with {ride.strip.size.with_noun("postcard", "postcards")}."
      </p>
      if not game.is_draft {
        <p class="stamps">"Stamps: {ride.stamps_won.map(stamp => "{stamp.title}").join(", ")}."</p>
      }
      if game.id is :atlas(number) and number + 1 < atlas.levels.size {
        <button class="small" on.click={game.open(:atlas(number + 1))}>"Next map"</button>
      }
    } else if ending == :shed {
      <h3>"In the shed too soon"</h3>
    } else {
      <h3>"∞ An endless loop"</h3>
      <p>
        "At the ∞ on the map, its place, its direction and every switch were just as before. It will never reach the shed."
      </p>
    }
    if not ride.missed.is_empty() {
      <p class="missed">"Missed: {ride.missed.map(stop => "{stop.village.title}").join(", ")}."</p>
    }
  </div>
}
