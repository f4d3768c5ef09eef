// Looks out for damage to one of the browser's saves.
import storage
import widgets/toasts

// `notice_for` says what was lost from a text, or gives none if it's sound.
pub helper lookout(key: Str, notice_for: fn(Str) -> Text?) {
  // Damage may leave what's readable as it was, so this listens for any change to the text.
  live other_tabs = storage.watch(key, on.outside_change: look())

  // The browser's text when this tab last looked at it or wrote it.
  var known_text: Text? = none
  var is_damaged = false

  task look_on_opening { look() }

  pub fn finds_damage() -> Bool {
    look()
    @is_damaged
  }

  // A slot takes every text as readable, so it's up to this to keep a damaged one aside.
  pub fn before_saving() {
    if finds_damage() { _ = Storage.set(:local, "{key}.unread", @known_text) }
  }

  // A save that failed leaves the text as it was.
  pub fn after_saving() {
    written = Storage.get(:local, key)
    if written != @known_text { @is_damaged = false }
    @known_text = written
  }

  fn look() {
    text = Storage.get(:local, key)
    if text == @known_text { return }
    @known_text = text
    @is_damaged = false
    notice = notice_for(text else return) else return
    @is_damaged = true
    toasts.show(notice, kind: :warning, duration: 0s)
  }
}
