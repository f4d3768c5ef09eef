// The strip of postcards, which ends with how the trip turned out. Until the release, the goals are
// here, or a draft's controls.
import ./bench { Bench }
import ./goals { Goals }
import ./postcard { Postcard }
import ./verdict { Verdict }
import ../state/game
import ../state/ride

pub view Strip() {
  task show_newest {
    restart on ride.strip.size, ride.ending

    await next_draw()
    Window.scroll("postcards", ride.strip.size * 1000, 0)
  }

  <section
    class="strip"
    aria-label={if game.is_draft { "Editing and postcards" } else { "Stamps and postcards" }}
  >
    if not ride.is_out {
      if game.chart is some(chart) { <Bench key={game.id} chart={chart}/> } else { <Goals/> }
    } else if not ride.strip.is_empty() {
      <ol id="postcards" tabindex="0" aria-label="Postcards, in visiting order">
        for i, village in ride.strip key i {
          <Postcard
            village={village}
            number={i + 1}
            earlier_visits={ride.strip[..i].count(other => other == village)}
          />
        }
      </ol>
    } else if ride.ending is none {
      <p class="waiting">
        "The caboose will send a postcard from each village that it rolls through."
      </p>
    }
    <div class="outcome" role="status">
      if ride.ending is some(ending) { <Verdict ending={ending}/> }
    </div>
  </section>
}
