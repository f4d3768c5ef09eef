// The controls for editing a draft, which take the place of the goals.
import icons { Icon }
import ../map/refusal { why_edit_is_refused }
import ../rules/design { Chart, most_bridges, most_forks }
import ../rules/layout { Allowance }
import ../rules/piece { Facing, Kind, Piece, Terrain }
import ../rules/vector { Vector }
import ../rules/village { Village }
import ../state/editor { Grip }

const first_radius = 50

pub view Bench(chart: Chart) {
  <div class="bench">
    <Settings chart={chart}/>
    <Palette/>
    <div class="inspector">
      <Chooser/>
      if editor.grip is some(held) { <Inspector held={held}/> }
    </div>
    <p class="objection" role="alert">
      if editor.last_refused_edit is some(refused) { {why_edit_is_refused(refused.fault)} }
    </p>
  </div>
}

// Chooses whether a drag on the map draws track or moves a piece.
pub view Modes() {
  <div class="segmented modes" role="group" aria-label="What the map does">
    <button aria-pressed={not editor.is_on} on.click={editor.set_on(false)}>
      <Icon name={icons.pencil}/>"Draw track"
    </button>
    <button aria-pressed={editor.is_on} on.click={editor.set_on(true)}>
      <Icon name={icons.move}/>"Edit the map"
    </button>
  </div>
}

view Settings(chart: Chart) {
  <div class="settings">
    <label class="title">
      "Title" <input value={chart.title} on.change={editor.amend(:retitle(value))}/>
    </label>
    <Count
      label="Forks"
      count={chart.allowance.forks}
      most={most_forks}
      on.choose={editor.amend(:allow(Allowance { ..chart.allowance, forks: value }))}
    />
    <Count
      label="Bridges"
      count={chart.allowance.bridges}
      most={most_bridges}
      on.choose={editor.amend(:allow(Allowance { ..chart.allowance, bridges: value }))}
    />
  </div>
}

view Count(label: Str, count: Size, most: Size, on.choose: Size) {
  <label>
    {label}
    <select value={count} on.change={on.choose(value)}>
      for choice in 0..=most { <option value="{choice}">{choice}</option> }
    </select>
  </label>
}

view Palette() {
  live unused = Village.all.first_where(name => editor.pieces.all(it => it.kind != :village(name)))

  fn add(kind: Kind) {
    editor.pick_new(kind)
    Window.focus("map")
  }

  <div class="palette" role="group" aria-label="Add to the map">
    <button on.click={add(:village(@unused else :millbrook))}>
      <Icon name={icons.house}/>"Add village"
    </button>
    <button on.click={add(:round(:lake, first_radius))}>
      <Icon name={icons.waves}/>"Add lake"
    </button>
    <button on.click={add(:round(:island, first_radius))}>
      <Icon name={icons.tree_palm}/>"Add island"
    </button>
    <button on.click={add(:round(:crag, first_radius))}>
      <Icon name={icons.mountain}/>"Add crag"
    </button>
  </div>
}

// A piece that's wholly under others can only be picked from here, or by the keys.
view Chooser() {
  live chosen = if editor.grip?.original is some(piece) { editor.pieces.find(piece) } else { none }

  <select
    aria-label="Piece"
    value={@chosen}
    on.change={if value is some(i) { editor.pick(editor.pieces[i]) } else { editor.let_go() }}
  >
    <option value="">
      if editor.grip is some(held) and held.original is none {
        "New: {held.piece.title()}"
      } else {
        "Choose something to move…"
      }
    </option>
    for i, piece in editor.pieces key i { <option value="{i}">{piece.description()}</option> }
  </select>
}

view Inspector(held: Grip) {
  piece = held.piece

  <form novalidate on.submit={editor.put_down()}>
    <Meters
      label="Across"
      meters={piece.x}
      on.enter={editor.propose(piece.moved_to(Vector(value, F64(piece.y))))}
    />
    <Meters
      label="Down"
      meters={piece.y}
      on.enter={editor.propose(piece.moved_to(Vector(F64(piece.x), value)))}
    />
    match piece.kind {
      :yard(way) | :shed(way) => <Compass piece={piece} way={way}/>
      :village(name) => <label>
        "Name"
        <select value={name} on.change={editor.propose(Piece { ..piece, kind: :village(value) })}>
          for choice in Village.all { <option value={choice.name}>{choice.title}</option> }
        </select>
      </label>
      :round(_, radius) => <Meters
        label="Radius"
        meters={radius}
        on.enter={editor.propose(piece.resized(value))}
      />
    }
    <button class.primary={held.original != piece}>
      if held.original is none { "Place" } else { "Apply" }
    </button>
    if piece.kind is not :yard(_) | :shed(_) {
      <button type="button" on.click={editor.remove()}>
        if held.original is none { "Cancel" } else { "Remove" }
      </button>
    }
  </form>
}

view Meters(label: Str, meters: Int, on.enter: F64) {
  <label class="meters">
    {label} <input type="number" step="10" value={F64(meters)} on.change={on.enter(value)}/>
  </label>
}

view Compass(piece: Piece, way: Facing) {
  <div class="segmented" role="group" aria-label="Facing">
    for choice in Facing.all {
      <button
        type="button"
        class="icon"
        aria-label="Face {choice.name}"
        aria-pressed={choice == way}
        on.click={
          editor.propose(piece.turned(choice))
          editor.put_down()
        }
      >
        <span style.rotate="{choice.heading}deg"><Icon name={icons.arrow_right}/></span>
      </button>
    }
  </div>
}
