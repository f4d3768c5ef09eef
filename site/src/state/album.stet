// The work and the stamps for each map, which the browser keeps between visits.
import storage
import widgets/toasts
import ./game
import ../rules/journal { Work }
import ../rules/level { Level }
import ../rules/salvage { Loss }
import ../rules/save { Album }
import ../rules/stamps { Stamp }

const album_key = "caboose.album"
const unread_key = "caboose.album.unread"

live saved = storage.slot(
  album_key,
  Album {},
  from_text: readable_part,
  on.outside_change: game.follow_other_tab(),
)

// Damage may leave what's readable as it was, so this listens for any change to the text.
live other_tabs = storage.watch(album_key, on.outside_change: look_for_damage())

// The browser's text when this tab last looked at it or wrote it.
var known_text: Text? = none
var is_damaged = false

task look_on_opening { look_for_damage() }

pub fn work_for(level: Level) -> Work { @saved.value.work(level.title) }

pub fn stamps_for(level: Level) -> List<Stamp> { @saved.value.stamps(level.title) }

pub fn keep_work(level: Level, work: Work) { change(it => it.keep_work(level.title, work)) }

pub fn add_stamps(level: Level, earned: [Stamp]) {
  change(it => it.add_stamps(level.title, earned))
}

fn readable_part(text: Str) -> Album? { salvage.read(text).album }

// The slot takes every text as readable, so it's up to this to keep a damaged one aside.
fn change(make_change: pure fn(edit Album)) {
  look_for_damage()
  if @is_damaged { _ = Storage.set(:local, unread_key, @known_text) }
  @saved.change(make_change)

  // A save that failed leaves the text as it was.
  written = Storage.get(:local, album_key)
  if written != @known_text { @is_damaged = false }
  @known_text = written
}

fn look_for_damage() {
  text = Storage.get(:local, album_key)
  if text == @known_text { return }
  @known_text = text
  @is_damaged = false
  loss = salvage.read(text else return).loss else return
  @is_damaged = true
  toasts.show(notice(loss), kind: :warning, duration: 0s)
}

fn notice(loss: Loss) -> Text {
  match loss {
    :everything => "Your save is damaged, and nothing could be read. Every map starts empty."
    :from_maps(titles) => "Your save is damaged. Something was lost from {titles.join(", ")}."
  }
}
