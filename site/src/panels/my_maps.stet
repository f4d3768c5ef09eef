// The list of the player's own drafts and finished maps.
import icons { Icon }
import widgets/dialog
import ../map/thumbnail { Thumbnail }
import ../rules/design { bare_grass }
import ../rules/shelf { Source, most_maps }
import ../state/game
import ../state/saves
import ../state/workshop

pub view MyMaps(on.close) {
  <dialog.Dialog class="my-maps" aria-label="My maps" on.close={on.close()}>
    <header>
      <h2>"My maps " <small>"{saves.own_maps.size} of {most_maps}"</small></h2>
      <button
        class="primary"
        on.click={if workshop.add_or_refuse(:draft(bare_grass)) is not none { on.close() }}
      >
        <Icon name={icons.plus}/>"New map"
      </button>
      <button class="icon ghost" aria-label="Close" on.click={on.close()}>
        <Icon name={icons.x}/>
      </button>
    </header>
    if saves.own_maps.is_empty() {
      <p class="empty">
        "Make a puzzle of your own, or open a link from a friend, and it's kept here."
      </p>
    }
    <ul tabindex="-1">
      for id, own in saves.own_maps key id {
        <Row id={id} source={own.source} on.open={on.close()}/>
      }
    </ul>
  </dialog.Dialog>
}

view Row(id: Text, source: Source, on.open) {
  <li>
    <button
      class="plain open"
      aria-current={game.id == :own(id)}
      on.click={
        game.open(:own(id))
        on.open()
      }
    >
      <Thumbnail level={source.level()}/>
      <span>
        <strong>{source.title()}</strong>
        <small>
          match source {
            :draft(_) => "Draft"
            :finished(puzzle) => {
              "Finished, {saves.stamps_for(:own(id)).size.with_noun("stamp", "stamps")}. "
              <br/>
              "Thrifty: {puzzle.recipe.par_meters.with_commas()} m"
            }
          }
        </small>
      </span>
    </button>
    <button
      class="icon ghost"
      aria-label="Delete {source.title()}"
      on.click={workshop.ask_to_delete(id, source.title())}
    >
      <Icon name={icons.trash_2}/>
    </button>
  </li>
}
