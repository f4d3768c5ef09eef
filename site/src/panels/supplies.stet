// What's left of the allowance, which follows the stroke that's being drawn, and whether any line
// couldn't be laid.
import ../state/game
import ../state/pen

pub view Supplies() {
  <dl class="supplies">
    <div><dt>"Forks left"</dt><dd>{pen.preview.forks_left()}</dd></div>
    <div><dt>"Bridges left"</dt><dd>{pen.preview.bridges_left()}</dd></div>
    <div>
      <dt>"Track laid"</dt><dd>"{game.level.meters_drawn(pen.preview).with_commas()} m"</dd>
    </div>
  </dl>
  if not game.unlaid_lines.is_empty() {
    <p class="caution" role="alert">
      "A dashed red line breaks a rule, such as the limit on bridges, so the caboose can't ride it. It's kept until you erase it."
    </p>
  }
}
