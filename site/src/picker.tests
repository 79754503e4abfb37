import test_tabs { BrowserTab, css, open_tab, role }
import ./helpers { enter, track }

with test_tabs

fn pick(tab: BrowserTab, part: Str, choice: Str) -> Text {
  tab.click(css("[data-part={part}] .operator"))
  tab.click(choice)
  tab.value("Formula {part[..1]}")
}

test "a requirement is rebuilt by picking alone" {
  tab = open_tab("/")
  expect pick(tab, "B0", "Remove this operator") == "request implies eventually grant"
  expect pick(tab, "B2", "Change to within 5") == "request implies within 5 grant"
  expect pick(tab, "B1", "Put inside not") == "not request implies within 5 grant"
  expect pick(tab, "B0", "Change to until") == "not request until within 5 grant"
  expect pick(tab, "B0", "Swap sides") == "(within 5 grant) until not request"
  expect pick(tab, "B0", "Keep right") == "not request"
  expect pick(tab, "B1", "Follow with and") == "not (request and grant)"
  expect pick(tab, "B1", "Keep left") == "not request"
  expect pick(tab, "B1", "Change to grant") == "not grant"
}

test "ends is picked wherever next is, as one step of Undo" {
  tab = open_tab("/")
  tab.click(role(:tab, "Until"))
  enter(tab, "Formula A", "next request")
  expect pick(tab, "A0", "Change to ends") == "ends request"
  expect track(tab, "A0")
    == "fails at ticks 0–2, holds at tick 3, fails at ticks 4–8, holds at tick 9, fails at ticks 10–15"
  tab.click("Undo")
  expect tab.value("Formula A") == "next request"
  expect pick(tab, "A1", "Put inside ends") == "next ends request"
}

test "a longer deadline rescues the late grant, and an interval stays in order" {
  tab = open_tab("/")
  tab.click(css("[data-part=A3] .operator"))
  enter(tab, "Last tick", "7")
  expect track(tab, "A0") == "undecided at ticks 0–23"
  enter(tab, "First tick", "9")
  expect tab.is_visible("A: within 9..9 grant")
  enter(tab, "Last tick", each("-1", "1000", ""))
  expect tab.is_visible("A: within 9..9 grant")
  enter(tab, "Last tick", "2")
  tab.click("Change to throughout 2..2")
  expect tab.is_visible("A: throughout 2..2 grant")
}

test "a number that's typed is used when the picker is left by a click" {
  tab = open_tab("/")
  tab.click(css("[data-part=A3] .operator"))
  tab.type("Last tick", "7")
  tab.click(css("h1"))
  expect tab.is_visible("A: within 7 grant")
}

test "picking can't take a requirement past its limit" {
  tab = open_tab("/")
  largest = "not ".repeat(39) + "grant"
  enter(tab, "Formula A", largest)
  expect pick(tab, "A0", "Put inside next") == largest
  expect tab.is_visible("A requirement can have up to 40 parts.")
}
