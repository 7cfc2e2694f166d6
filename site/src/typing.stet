// Unfinished typing: the field that holds it, and the keys that take it back.
//
// Typing is finished at Enter, or when she leaves the field or the page. Only then does it reach
// the system. A run's fields also show each key at once, as a draft on the board.
//
// With nothing unfinished, a field does nothing about Escape or Undo's keys. They then mean what
// they would on a button beside it.
import ./planner
import ./undo_keys { is_redo, is_undo }

// Hears a key during unfinished typing, and returns whether it takes that back. Escape and Ctrl+Z
// do, and Ctrl+Shift+Z does nothing. The last two never reach the plan or the browser's own undo.
fn takes_back(key: KeyEvent) -> Bool {
  if is_undo(key) or is_redo(key) {
    key.prevent_default()
    key.stop_propagation()
  }

  is_undo(key) or (key.key == "Escape" and not key.shift)
}

// Hears a key in a control whose typing is a draft, which is a run's field or its list of waits.
pub fn press_in_draft(key: KeyEvent) {
  if planner.has_typed_draft and takes_back(key) {
    planner.discard_draft()
    key.stop_propagation()  // Escape would go on to let go of the run.
  }
}

// Every text field on the page is one of these. It shows `text` unless she's typing in it.
pub view Field(
  text: Str,
  max_length: Int? = none,
  // Whether something outside the field has ended its typing.
  has_ended: Bool = false,
  on.type: Text,
  on.finish: Text,
  ...input,
) {
  var typed: Text? = none
  live unfinished: Text? = if has_ended { none } else { @typed }
  live shown: Text = @unfinished else text

  fn finish() {
    if @typed.take() is some(finished) { on.finish(finished) }
  }

  task finish_on_leaving {
    run while @unfinished is not none

    await Window.wait_for(["visibilitychange", "pagehide"])
    finish()
  }

  <input
    ...
    // The number that a taken name gets may make it longer than one that's typed.
    maxlength={max_length.map(length => max(length, @shown.utf16_size()))}
    autocomplete="off"
    value={@shown}
    on.input={
      @typed = value
      on.type(value)
    }
    on.blur={finish()}
    on.keydown={if @unfinished is not none and takes_back(event) { @typed = none }}
    on.keydown.enter={finish()}
  />
}

// A field whose `on.type` makes a draft. Its typing lasts only as long as that draft, which a
// finger on an underline can end without moving the cursor.
pub view RunField(text: Str, max_length: Int? = none, on.type: Text, ...Field) {
  <Field
    ...
    text={text}
    max_length={max_length}
    has_ended={not planner.has_typed_draft}
    on.type={on.type(value)}
    on.finish={planner.keep_typed_draft()}
    on.keydown={press_in_draft(event)}
  />
}
