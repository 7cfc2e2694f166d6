// A field whose text takes effect once it's finished: at Enter, or when she leaves it or the page.
// Until then, Escape or Undo's key takes the text back.
import browser
import widgets/shortcuts

pub const undo_keys: shortcuts.Keys = "mod+z"
pub const redo_keys: shortcuts.Keys = "mod+shift+z"

pub fn is_undo_or_redo(key: KeyEvent) -> Bool {
  shortcuts.keys_of(key) is some(keys) and (keys == undo_keys or keys == redo_keys)
}

// Takes the cursor out of any field, which finishes its typing once this handler is over. A drag or
// a slide begins with this, since a mouse moves the focus too late, and a finger not at all.
pub fn leave() {
  focused = document.query_selector(":is(input:not([type=range]), select):focus")
  if focused?.as<HTMLElement>() is some(field) { field.blur() }
}

pub view Field(text: Str, on.finish: Text, max_length: Int? = none, ...input) {
  var typed: Text? = none
  live shown: Text = @typed else text

  fn finish() {
    if @typed.take() is some(finished) { on.finish(finished) }
  }

  // While there's unfinished text, these keys don't reach the plan.
  fn press(key: KeyEvent) {
    if @typed is none or not is_undo_or_redo(key) { return }

    key.prevent_default()
    key.stop_propagation()
    if shortcuts.keys_of(key) == undo_keys { @typed = none }
  }

  task finish_on_leaving {
    run while @typed is not none

    await Window.wait_for(["visibilitychange", "pagehide"])
    finish()
  }

  <input
    ...
    // The number that a taken name gets may make it longer than one that's typed.
    maxlength={max_length.map(length => max(length, @shown.utf16_size()))}
    autocomplete="off"
    value={@shown}
    on.input={@typed = value}
    on.blur={finish()}
    on.keydown={press(event)}
    on.keydown.enter={finish()}
    on.keydown.escape={@typed = none}
  />
}
