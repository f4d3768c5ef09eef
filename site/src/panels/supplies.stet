// What's left of the allowance. It follows the stroke that's being drawn.
import ../state/game
import ../state/pen

pub view Supplies() {
  <dl class="supplies">
    <div><dt>"Forks left"</dt><dd>{pen.preview.forks_left()}</dd></div>
    <div><dt>"Bridges left"</dt><dd>{pen.preview.bridges_left()}</dd></div>
    <div>
      <dt>"Track laid"</dt><dd>"{game.level.meters_drawn(pen.preview).with_commas()} m"</dd>
    </div>
  </dl>
}
