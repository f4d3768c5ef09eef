// Reports damage to one of the browser's saves, and keeps the damaged text aside.
import json { Json }
import storage
import widgets/toasts
import ../rules/salvage { Loss, Salvage }

// A save's notice calls it `name`, and ends with `if_all_lost` if nothing could be read.
pub data Wording { name: Text, if_all_lost: Text }

// Every change to the slot has to go through this. `key` is the slot's.
pub helper guard<T: Json + Copy + Owned>(
  slot: storage.slot<T>,
  key: Str,
  read: fn(Str) -> Salvage<T>,
  wording: Wording,
) {
  // Damage may leave what's readable as it was, so this listens for any change to the text.
  live other_tabs = storage.watch(key, on.outside_change: look())

  // The browser's text when this tab last looked at it or wrote it.
  var known_text: Text? = none
  var is_damaged = false

  task look_on_opening { look() }

  pub fn finds_damage() -> Bool {
    look()
    @is_damaged
  }

  pub fn change<R: Owned, E>(make_change: pure fn(edit T) -> R fails E) -> R fails E {
    // The slot takes every text as readable, so it's up to this to keep a damaged one aside.
    if finds_damage() { _ = Storage.set(:local, "{key}.unread", @known_text) }
    outcome = slot.change(make_change)

    // A save that failed leaves the text as it was.
    written = Storage.get(:local, key)
    if written != @known_text { @is_damaged = false }
    @known_text = written
    outcome
  }

  fn look() {
    text = Storage.get(:local, key)
    if text == @known_text { return }
    @known_text = text
    @is_damaged = false
    loss = read(text else return).loss else return
    @is_damaged = true
    toasts.show(wording.notice(loss), kind: :warning, duration: 0s)
  }
}

fn Wording.notice(self, loss: Loss) -> Text {
  match loss {
    :everything => "{@name} is damaged, and nothing could be read. {@if_all_lost}"
    :from_maps(titles) => "{@name} is damaged. Something was lost from {titles.join(", ")}."
  }
}
