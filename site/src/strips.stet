// Nothing inside a box that scrolls sideways can stick to the window's top. So the ruler, the
// signals and the requirements are three strips, which scroll sideways as one.
import browser
import page

const strip_ids = ["ruler", "signals", "requirements"]

// The strips share `left`, which is how far they've all been scrolled.
pub view Strip(id: Literal, edit left: F64, children: view(), on.resize: F64, ...div) {
  fn observe(element: HTMLElement) {
    ResizeObserver(_ => on.resize(element.get_bounding_client_rect().height)).observe(element)
  }

  // The others report that they've followed, which mustn't pull back one that's still moving.
  fn lead(to: F64) {
    if to == @left { return }
    @left = to
    for other in strip_ids {
      if other != id and document.get_element_by_id(other) is some(strip) { strip.scroll_left = to }
    }
  }

  <div id={id} class="strip" on.mount={observe(element)} on.scroll={lead(event.left)} ...>
    <div class="rows">children()</div>
  </div>
}

// A board that's too wide is scrolled by the same share as the tick is along it, which keeps that
// in sight. Window.scroll_into_view would scroll the page up or down as well.
pub fn bring_into_sight(tick: Int, length: Int) {
  if (page.rect("#ruler .rows"), page.rect("#ruler")) is (some(rows), some(frame)) {
    share = F64(tick) / F64(max(length - 1, 1))
    left = (share * (rows.width - frame.width)).round().to_int() else panic("widths are finite")
    for id in strip_ids { Window.scroll(id, left, 0) }
  }
}
