import test_tabs { BrowserTab, becomes_true, css, open_tab }
import ./helpers { click_at, enter, loop_start, repeat_from, track }

with test_tabs

fn with_four_requirements(width: Int, height: Int) -> BrowserTab {
  tab = open_tab("/")
  tab.resize(width, height)
  for _ in 0..2 { tab.click("Try a variation of B") }
  tab
}

fn bottom(tab: BrowserTab, target: Str) -> F64 {
  box = tab.bounding_box(target)
  box.y + box.height
}

// Whether the strips that are pinned come one below the other, from the window's top.
fn is_pinned(tab: BrowserTab, strip: Str) -> Bool {
  top = if strip == "#ruler" { 0.0 } else { bottom(tab, css("#ruler")) }
  (tab.bounding_box(css(strip)).y - top).abs() < 1.0
}

fn is_in_line(tab: BrowserTab) -> Bool {
  ruler = tab.bounding_box("Playhead")
  tab.bounding_boxes(css(".lane, .loop-lane"))
    .all(lane => (lane.x - ruler.x).abs() < 1.0 and (lane.width - ruler.width).abs() < 1.0)
}

test "on a laptop, the signals can be drawn on while the last track is watched" {
  set_time_limit(3m)
  tab = with_four_requirements(1366, 768)
  tab.focus("D: grant")
  expect is_pinned(tab, "#ruler") and is_pinned(tab, "#signals") and is_in_line(tab)

  before = tab.bounding_box("D: grant").y
  expect bottom(tab, css("#signals")) <= before < 768.0
  click_at(tab, "Draw grant", 23.5)
  expect track(tab, "D3") == "holds at ticks 0–23" and tab.bounding_box("D: grant").y == before
}

test "the signals stay in sight just while they and the ruler fit in a third of the window" {
  set_time_limit(3m)
  tab = with_four_requirements(1366, 768)
  for _ in 0..2 { tab.click("Add signal") }
  tab.click("Repeat forever")
  needed = tab.bounding_box(css("#ruler")).height + tab.bounding_box(css("#signals")).height
  least = (needed * 3.0).ceil().to_int() else panic("heights are finite")
  for height in [least, least - 1, least] {
    tab.resize(1366, height)
    tab.focus("D: grant")
    expect is_pinned(tab, "#ruler") and is_pinned(tab, "#signals") == (height == least)
  }

  tab.click("Add signal")
  tab.focus("D: grant")
  expect is_pinned(tab, "#ruler") and bottom(tab, css("#signals")) < 0.0
}

test "nothing that gets the keyboard's focus is hidden under what's pinned" {
  set_time_limit(3m)
  (width, height, pinned) =
    each((1366, 768, "#signals"), (390, 800, "#signals"), (1366, 300, "#ruler"))
  tab = with_four_requirements(width, height)
  tab.focus("D: grant")
  expect is_pinned(tab, pinned)
  while not tab.is_focused(if pinned == "#ruler" { "Name of request" } else { "Explain A" }) {
    tab.press("shift+tab")
    expect tab.bounding_box(css(":focus")).y > bottom(tab, css(pinned)) - 1.0
  }
}

test "a track or a field that's wholly or partly under the signals comes out when it gets the focus" {
  set_time_limit(3m)
  tab = with_four_requirements(1366, 768)
  for target in ["Formula B", "B: grant"] {
    for hidden in [8.0, 60.0] {
      distance = tab.bounding_box(target).y
        - tab.bounding_box(css("#signals")).height
        - tab.bounding_box(css("#ruler")).height
        + hidden
      tab.scroll_by("Playhead", 0.0, distance)
      expect becomes_true(5s, () => tab.bounding_box(target).y < bottom(tab, css("#signals")))
      tab.press_in("Playhead", "escape")
      tab.focus(target)
      expect tab.bounding_box(target).y > bottom(tab, css("#signals")) - 1.0
    }
  }
}

test "whichever strip is scrolled sideways, the others stay in line" {
  set_time_limit(3m)
  tab = open_tab("/")
  tab.resize(660, 800)
  enter(tab, "Trace length", "64")
  tab.click("Repeat forever")
  for (strip, distance) in [("Name of grant", 90.0), ("Formula A", -50.0), (css("#ruler"), 70.0)] {
    before = tab.bounding_box("Playhead").x
    tab.scroll_by(strip, distance, 0.0)
    expect becomes_true(
      5s,
      () => tab.bounding_box("Playhead").x == before - distance and is_in_line(tab),
    )
  }
}

test "on a phone, the switch and the loop's start can be reached, and nothing overlaps" {
  set_time_limit(3m)
  tab = open_tab("/")
  tab.resize(each(320, 390), 800)
  repeat_from(tab, 16)
  expect loop_start(tab) == 16 and not tab.overflows_horizontally(css("html, .tools, .beyond"))
  for group in [".tools > *", ".ruler > *, .signal > *"] {
    boxes = tab.bounding_boxes(css(group))
    for i, box in boxes { expect not boxes[..i].any(other => other.overlaps(box)) }
  }

  enter(tab, "Trace length", "64")
  frame = tab.bounding_box(css("#ruler"))
  for key_name in ["end", "home"] {
    tab.press_in("Loop start", key_name)
    marker = tab.bounding_box(css(".loop-marker"))
    expect frame.x <= marker.x and marker.x + marker.width <= frame.x + frame.width
  }
}

test "opening an example brings the top of the board back" {
  tab = with_four_requirements(1366, 768)
  tab.click("Open One tick late")
  expect becomes_true(5s, () => tab.bounding_box("Formula A").y > bottom(tab, css("#signals")))
}
