import random
import test_tabs { BrowserTab, css }
import time
import ../helpers { figures, open_with, planned, small_shot }
import ../rules/worksheet { Worksheet }

with test_tabs

// A date's parts are the month, day, year, hour, minute, and AM or PM.
fn press_and_leave(tab: BrowserTab, label: Str, keys: Str) {
  tab.focus(label)
  for key in keys.words() { tab.press(key) }
  tab.focus("Frames")
}

fn is_marked(tab: BrowserTab, label: Str) -> Bool { tab.attribute(label, "aria-invalid") == "true" }

fn expect_plan_waits_for(tab: BrowserTab, label: Str) {
  expect planned(tab).is_empty() and figures(tab).is_empty()
  expect not tab.is_visible("Copy the settings")
  expect tab.texts(css("#plan .obstacle li")) == ["Give the {label.lower_ascii()}."]
  expect is_marked(tab, label) and tab.count(css(".mistake")) == 1
}

test "a start with no AM or PM gives no plan until it's finished" {
  set_time_limit(120s)
  tab = open_with(Worksheet { ..small_shot(), start: none })
  press_and_leave(tab, "Start", "0 3 0 1 2 0 2 7 right 1 1 4 5")
  expect_plan_waits_for(tab, "Start")
  press_and_leave(tab, "Start", "right right right right right a")
  expect planned(tab) == ["10", "20", "40"] and figures(tab)[4] == "12:00 PM"
  expect not is_marked(tab, "Start")
}

test "a deadline with no month gives no plan until that's typed again" {
  set_time_limit(120s)
  tab = open_with(small_shot())
  press_and_leave(tab, "Deadline", "backspace")
  expect_plan_waits_for(tab, "Deadline")
  press_and_leave(tab, "Deadline", "0 3")
  expect planned(tab) == ["10", "50", "100"] and not is_marked(tab, "Deadline")
}

// What a field shows, in the words of the schedule. The tab's zone is UTC.
fn in_words(shown: Str) -> Text {
  moment = time.parse("{shown}:00Z") else panic("the field has a whole date")
  (day, clock) = (time.date(moment), time.time_of_day(moment))
  month = time.month_names[day.month - 1][..3]
  hour = "{(clock.hour + 11) % 12 + 1}:{clock.minute.zero_pad(2)}"
  "{month} {day.day}, {day.year}, {hour} {if clock.hour < 12 { "AM" } else { "PM" }}"
}

// It's the browser that says whether a field is half typed, and not the page.
fn expect_plan_goes_by_the_fields(tab: BrowserTab) {
  for label in ["Start", "Deadline"] {
    if tab.count(css("[aria-label={label}]:invalid")) == 1 { expect is_marked(tab, label) }
    if is_marked(tab, label) {
      expect tab.value(label) == "" and not tab.is_visible("Copy the settings")
      expect tab.has_text(css("#plan .obstacle"), "the {label.lower_ascii()}")
      return
    }
  }

  (start, deadline) = (max(tab.value("Start"), "2027-03-01T09:01"), tab.value("Deadline"))
  if tab.is_visible("Copy the settings") {
    expect tab.texts(css(".ends span")) == ["Starts {in_words(start)}", "Due {in_words(deadline)}"]
  } else {
    // The shot needs under three minutes, so any later day would do.
    expect deadline == "" or deadline[..10] <= start[..10]
  }
}

test "whatever keys are pressed in the dates, a plan goes by just what their fields show" {
  set_time_limit(180s)
  var rng = random.new(each(1..=3)), plans = 0, marks = 0
  var sheet = small_shot()
  sheet.deadline = sheet.deadline.map(it => it + 20_000h)
  tab = open_with(sheet, example: small_shot())
  keys = ["backspace", "backspace", "up", "down", "0", "1", "7", "p", "right", "2 0 2 8 1"]
  for _ in 0..25 {
    label = if rng.below(2) == 0 { "Start" } else { "Deadline" }
    match rng.below(10) {
      0 => tab.reload()
      1 => tab.click(["My shot", "Example shot"][rng.below(2)])
      2 => tab.click("Half")
      3 | 4 | 5 => {
        tab.type("Start", ["", "2027-03-01T10:30"][rng.below(2)])
        tab.type("Deadline", "2029-06-15T18:00")
        tab.focus("Frames")
      }
      else => {
        pressed = List.filled_by(1 + rng.below(3), _ => keys[rng.below(keys.size)]).join(" ")
        press_and_leave(tab, label, "right ".repeat(rng.below(6)) + pressed)
      }
    }

    expect_plan_goes_by_the_fields(tab)
    if tab.is_visible("Copy the settings") { plans += 1 }
    if tab.count(css(".mistake")) > 0 { marks += 1 }
  }

  expect plans > 0 and marks > 0
}
