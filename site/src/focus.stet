// Moving the focus, where the browser would leave it in the wrong place.
import browser
import page

// Takes the cursor out of any field, which finishes its typing once this handler is over. A drag or
// a slide begins with this, since a mouse moves the focus too late, and a finger not at all.
pub fn leave_field() {
  focused = document.query_selector(":is(input:not([type=range]), select):focus")
  if focused?.as<HTMLElement>() is some(field) { field.blur() }
}

// The id of the shape of the run at `index`.
pub fn shape_id(index: Size) -> HtmlName { "run-{index}" }

// An arrow moves the run whose shape has the focus. So if another's has it when the run at `index`
// is chosen, this hands it over.
pub action follow_choice(index: Size, may_scroll: Bool = true) {
  restart if running

  if not page.exists(".run:focus:not(#{shape_id(index)})") { return }

  await next_draw()  // Redo may have only just added the run.
  document.element("div#{shape_id(index)}").focus(prevent_scroll: not may_scroll)
}
