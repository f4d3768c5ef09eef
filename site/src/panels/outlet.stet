// Where a draft is finished, and a finished map is tightened or shared.
import icons { Icon }
import widgets/dialog
import ../rules/puzzle { Puzzle, most_postcards }
import ../state/game
import ../state/links
import ../state/offers
import ../state/ride

pub view Finish() {
  <div class="outlet">
    <p role="status">
      if offers.can_finish {
        "Your grand tour shows that this map can be solved, and will set its goals."
      } else if ride.is_won {
        "That tour sent {ride.strip.size} postcards. To finish this map, make one that sends at most {most_postcards}."
      } else {
        "To finish this map, make a grand tour of it as it now stands: every village and then the shed, with at most {most_postcards} postcards."
      }
    </p>
    if offers.can_finish {
      <button class="send" on.click={offers.finish()}><Icon name={icons.flag}/>"Finish"</button>
    }
  </div>
}

pub view Tighten(puzzle: Puzzle) {
  <div class="outlet">
    <p role="status">
      "Your tour is {(puzzle.meters() - game.meters_laid).with_commas()} m shorter than this map's own. Make it the one to beat, on a new map."
    </p>
    <button class="send" on.click={offers.tighten()}><Icon name={icons.shrink}/>"Tighten"</button>
  </div>
}

pub view Share(puzzle: Puzzle) {
  var shown_link: Text? = none

  <button class="send" on.click={@shown_link = links.link_to(puzzle)}>
    <Icon name={icons.share_2}/>"Share"
  </button>
  if @shown_link is some(link) { <LinkDialog link={link} on.close={@shown_link = none}/> }
}

view LinkDialog(link: Text, on.close) {
  var outcome = ""

  action copy_link() {
    skip if running

    is_copied = await Clipboard.write(link)
    @outcome = if is_copied {
      "Copied."
    } else {
      "This browser wouldn't copy it, so select it above."
    }
  }

  <dialog.Dialog class="share" aria-label="Share this map" on.close={on.close()}>
    <h2>"Share this map"</h2>
    <p>"This link holds the whole map, but not your track or your stamps."</p>
    <textarea aria-label="Link" readonly value={link}></textarea>
    <footer>
      <p role="status">{@outcome}</p>
      <button on.click={on.close()}>"Close"</button>
      <button class="primary" autofocus on.click={copy_link()}>"Copy the link"</button>
    </footer>
  </dialog.Dialog>
}
