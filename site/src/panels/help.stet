// How to play.
import widgets/dialog
import widgets/shortcuts
import ../state/commands

pub view Help(on.close) {
  <dialog.Dialog class="help" aria-label="The rules of the line" on.close={on.close()}>
    <h2 tabindex="-1" autofocus>"The rules of the line"</h2>
    <p>
      "The caboose has no brakes and no driver. Lay its track first, so that it rolls through every village before it reaches the shed."
    </p>
    <ul>
      <li>
        <b>"Drag to draw. "</b>
        "Start or finish on other track to join it. Meet it at a slant, since a sharp join is refused. Back up along your stroke to take some of it back."
      </li>
      <li>
        <b>"Forks flip. "</b>
        "The yellow arrow shows the branch that's next, and flips each time the caboose leaves by a branch. Coming in from a branch doesn't flip it. Click one to choose how it starts."
      </li>
      <li><b>"Buffers bounce. "</b>"Every loose end sends the caboose back the way it came."</li>
      <li>
        <b>"Bridges build themselves "</b>"over water and other track, while you have some left."
      </li>
      <li>
        <b>"Postcards "</b>"come from each visit, but never twice running from the same village."
      </li>
      <li>
        <b>"Without a mouse, "</b>
        "tab to the map. The arrow keys move the pen, and Enter lowers and lifts it."
      </li>
      <li>
        <b>"Make your own "</b>
        "in My maps. On a draft, Space picks a piece, the arrows move it, + and − resize it, Enter puts it down and Delete removes it. Tour it to finish it, and then share its link."
      </li>
      <li>
        <b>"Beat a friend's tour "</b>
        "with less track, and you can tighten their map into a harder one to send back."
      </li>
    </ul>
    <shortcuts.Sheet commands={commands.with_keys}/>
    <button class="primary" on.click={on.close()}>"All aboard"</button>
  </dialog.Dialog>
}
