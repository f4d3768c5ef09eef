// The whole map, layer by layer.
import browser
import ./handles { Handles }
import ./input
import ./marks
import ./models { Shed }
import ./rails
import ./refusal { Bubble, CrossedOut, why_edit_is_refused, why_line_is_refused }
import ./scenery
import ./switches { HintedSwitches, Switches }
import ./traveler { RepeatMark, Traveler }
import ../rules/point { map_height, map_width }
import ../state/editor
import ../state/game
import ../state/pen
import ../state/ride

pub view Board() {
  <div class="board">
    <svg
      id="map"
      class.locked={ride.is_underway}
      class.editing={editor.is_on}
      viewBox="0 0 {map_width} {map_height}"
      role="application"
      aria-label="Map"
      tabindex="0"
      on.mount={input.take_focus_before_presses(element)}
      on.keydown={input.key_down(event)}
      on.blur={input.lose_focus()}
      on.pointerdown={input.pointer_down(event)}
      on.pointermove={input.pointer_move(event)}
      on.pointerup={input.pointer_up(event)}
      on.pointercancel={input.pointer_cancel(event)}
    >
      <Layers/>
      <marks.Unlaid/>
      <marks.Erasable/>
      if editor.is_on { <Handles/> } else if input.is_using_keys { <marks.Nib/> }
      if pen.refused_line is some(refused) { <CrossedOut refused={refused}/> }
    </svg>
    <Prompt/>
    if pen.refused_line?.refusal is some(refusal) {
      <Bubble place={refusal.at} text={why_line_is_refused(refusal.reason)} role="alert"/>
    }
    if editor.refused_edit is some(refused) and refused.at is some(at) {
      <Bubble place={at.point()} text={why_edit_is_refused(refused.fault)} aria-hidden="true"/>
    }
  </div>
}

view Prompt() {
  live is_untouched = game.own_lines.is_empty() and not pen.is_down and pen.refused_line is none

  if editor.is_on {
    if editor.grip is not some(held) {
      <p class="prompt">"Drag a piece, or pick one with Space."</p>
    } else if held.original is none {
      <p class="prompt">"Place it by a click, or arrows and Enter."</p>
    }
  } else if pen.is_erasing {
    <p class="prompt">"Click one of your lines to take it up."</p>
  } else if @is_untouched and not ride.is_out {
    <p class="prompt">"Drag on the map to draw track."</p>
  }
}

view Layers() {
  live joints = pen.preview.lines.flatten()
  live stops = game.level.stops

  <scenery.Ground level={game.level}/>
  for stop in @stops key stop.at {
    <scenery.Green stop={stop} is_visited={ride.strip.has(stop.village)}/>
  }
  <marks.Hint/>
  <g class="railway"><rails.Lines lines={pen.preview.lines}/></g>
  <scenery.Woods level={game.level} track={@joints}/>
  for stop in @stops key stop.at { <scenery.Buildings stop={stop} track={@joints}/> }
  for i, bridge in pen.preview.bridges key i {
    <rails.Span bridge={bridge} track={pen.preview.track}/>
  }
  <rails.Buffers track={pen.preview.track} shed={game.level.shed.at}/>
  for stop in @stops key stop.at {
    <scenery.Name stop={stop} is_visited={ride.strip.has(stop.village)}/>
  }
  if game.shows_hint and game.level.hint is :tour(tour) {
    <HintedSwitches level={game.level} tour={tour}/>
  }
  <Switches track={pen.preview.track} settings={ride.now.switches}/>
  <RepeatMark/>
  <Traveler bridges={pen.preview.bridges} track={pen.preview.track}/>
  <Shed shed={game.level.shed}/>
}
