import test_tabs { BrowserTab, css }
import ../helpers { figures, open_with, planned, small_shot }
import ../rules/worksheet { Worksheet }

with test_tabs

// A date's parts are the month, day, year, hour, minute, and AM or PM.
fn press_and_leave(tab: BrowserTab, label: Str, keys: Str) {
  tab.focus(label)
  for key in keys.words() { tab.press(key) }
  tab.focus("Frames")
}

fn is_marked(tab: BrowserTab, label: Str) -> Bool { tab.attribute(label, "aria-invalid") == "true" }

fn expect_plan_waits_for(tab: BrowserTab, label: Str) {
  expect planned(tab).is_empty() and figures(tab).is_empty()
  expect not tab.is_visible("Copy the settings")
  expect tab.texts(css("#plan .obstacle li")) == ["Give the {label.lower_ascii()}."]
  expect is_marked(tab, label) and tab.count(css(".mistake")) == 1
}

test "a start with no AM or PM gives no plan until it's finished" {
  set_time_limit(120s)
  tab = open_with(Worksheet { ..small_shot(), start: none })
  press_and_leave(tab, "Start", "0 3 0 1 2 0 2 7 right 1 1 4 5")
  expect_plan_waits_for(tab, "Start")
  press_and_leave(tab, "Start", "right right right right right a")
  expect planned(tab) == ["10", "20", "40"] and figures(tab)[4] == "12:00 PM"
  expect not is_marked(tab, "Start")
}

test "a deadline with no month gives no plan until that's typed again" {
  set_time_limit(120s)
  tab = open_with(small_shot())
  press_and_leave(tab, "Deadline", "backspace")
  expect_plan_waits_for(tab, "Deadline")
  press_and_leave(tab, "Deadline", "0 3")
  expect planned(tab) == ["10", "50", "100"] and not is_marked(tab, "Deadline")
}
