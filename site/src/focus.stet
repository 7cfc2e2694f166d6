// Moving the focus, where the browser would leave it in the wrong place.
import browser

// Takes the cursor out of any field, which finishes its typing once this handler is over. A drag or
// a slide begins with this, since a mouse moves the focus too late, and a finger not at all.
pub fn leave_field() {
  focused = document.query_selector(":is(input:not([type=range]), select):focus")
  if focused?.as<HTMLElement>() is some(field) { field.blur() }
}
