// Decides when a text field hands over its text. It only does so when the focus leaves it, which
// may move or redraw any control. A browser moves the focus in the middle of a click, and not at
// all when the page is closed, so this file picks the moment.
import browser

// When the field is left, if a control is used while it has the focus. A control that needs any but
// the first names it in its `data-leaves-field`.
pub type Timing =
  | before_click    // The click has landed, and the control's handler is still to run.
  | after_click     // For a control that would say something else once the text is used.
  | before_drawing  // For a lane that begins a drag, which a change to the trace would abandon.
  | before_sliding  // The same for one of the browser's own sliders.

// These do their job when they're let go, and only if they're still under the pointer.
const clicked_controls = "button, label:has([type=checkbox])"

// The control that's being clicked while a field keeps the focus.
var pressed: Element? = none

// Whether the latest press left a field in order to draw.
var has_left_to_draw = false

// A field that's removed hands over nothing, so await this before opening a sketch unasked.
pub fn finish() {
  _ = leave_field()
  await next_draw()
}

task leave_field_at_click {
  window.on_mousedown(hold_focus, capture: true)
  window.on_click(event => if timing(event) == :before_click { pass_focus() }, capture: true)
  window.on_click(event => if timing(event) == :after_click { pass_focus() })
}

task leave_field_before_dragging {
  window.on_pointerdown(leave_to_draw, capture: true)
  window.on_mousedown(
    event => if timing(event) == :before_sliding { _ = leave_field() },
    capture: true,
  )

  // A tap ends with a click on whatever has moved under the finger.
  window.on_touchend(event => if @has_left_to_draw { event.prevent_default() })
}

// A page is hidden as it's closed or reloaded, and on a phone that may be the only warning.
task leave_field_when_hidden {
  loop {
    await Window.wait_for(["visibilitychange", "pagehide"])
    if leave_field() is some(field) { field.focus(prevent_scroll: true) }
  }
}

fn hold_focus(event: MouseEvent) {
  is_typing = event.button == 0 and focused_field() is not none
  @pressed = if is_typing { closest(event, clicked_controls) } else { none }
  if @pressed is not none { event.prevent_default() }
}

fn pass_focus() {
  if @pressed.take() is some(control) and leave_field() is not none {
    control.focus(focus_visible: false, prevent_scroll: true)
  }
}

fn leave_to_draw(event: Event) {
  @has_left_to_draw = timing(event) == :before_drawing and leave_field() is not none
}

// Returns the field that had the focus, if one did.
fn leave_field() -> Element? {
  field = try focused_field()
  field.blur()
  field
}

fn focused_field() -> Element? { document.query_selector("input:focus, textarea:focus") }

fn timing(event: Event) -> Timing {
  name = closest(event, "[data-leaves-field]")?.get_attribute("data-leaves-field")
    else return :before_click
  Timing.from_name(name) else panic("a view names a Timing")
}

fn closest(event: Event, selector: Str) -> Element? {
  (try event.target?.as<Element>()).closest(selector)
}
