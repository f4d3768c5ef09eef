// Where a draft is finished.
import icons { Icon }
import ../rules/puzzle { most_postcards }
import ../state/ride
import ../state/workshop

pub view Finish() {
  <div class="outlet">
    <p role="status">
      if workshop.can_finish {
        "Your grand tour shows that this map can be solved, and will set its goals."
      } else if ride.is_won {
        "That tour sent {ride.strip.size} postcards. To finish this map, make one that sends at most {most_postcards}."
      } else {
        "To finish this map, make a grand tour of it as it now stands: every village and then the shed, with at most {most_postcards} postcards."
      }
    </p>
    if workshop.can_finish {
      <button on.click={workshop.finish()}><Icon name={icons.flag}/>"Finish"</button>
    }
  </div>
}
