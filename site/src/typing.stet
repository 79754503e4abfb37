// A text field only hands over its text when the focus leaves it, which may move or redraw any
// control. A browser moves the focus in the middle of a click, so this file picks a safer moment.
import browser

// These do their job when they're let go, and only if they're still under the pointer.
const clicked_controls = "button, label:has([type=checkbox])"

// These begin a drag when they're pressed, which a change to the trace would abandon.
const drawing_lanes = ".signal .lane, .loop-lane"

// The control that's being clicked while a field keeps the focus.
var pressed: Element? = none

// Whether the latest press left a field in order to draw.
var has_left_to_draw = false

// A field that's removed hands over nothing, so await this before opening a sketch unasked.
pub fn finish() {
  leave_field()
  await next_draw()
}

fn leave_field() {
  if focused_field() is some(field) { field.blur() }
}

task leave_field_after_aiming {
  window.on_mousedown(hold_focus, capture: true)

  // A step of the explanation would say something else by then, so its job comes first.
  window.on_click(event => if closest(event, ".why button") is none { pass_focus() }, capture: true)
  window.on_click(_ => pass_focus())
}

task leave_field_before_dragging {
  window.on_pointerdown(leave_to_draw, capture: true)
  window.on_mousedown(
    event => if closest(event, "[type=range]") is not none { leave_field() },
    capture: true,
  )

  // A tap ends with a click on whatever has moved under the finger.
  window.on_touchend(event => if @has_left_to_draw { event.prevent_default() })
}

fn hold_focus(event: MouseEvent) {
  is_typing = event.button == 0 and focused_field() is not none
  @pressed = if is_typing { closest(event, clicked_controls) } else { none }
  if @pressed is not none { event.prevent_default() }
}

fn pass_focus() {
  if @pressed.take() is some(control) and focused_field() is some(field) {
    field.blur()
    control.focus(focus_visible: false, prevent_scroll: true)
  }
}

fn leave_to_draw(event: Event) {
  @has_left_to_draw = focused_field() is not none and closest(event, drawing_lanes) is not none
  if @has_left_to_draw { leave_field() }
}

fn focused_field() -> Element? { document.query_selector("input:focus, textarea:focus") }

fn closest(event: Event, selector: Str) -> Element? {
  (try event.target?.as<Element>()).closest(selector)
}
