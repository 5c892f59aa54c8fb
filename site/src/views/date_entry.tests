import random
import test_tabs { BrowserTab, css, open_tab, role }
import time
import ../helpers { figures, open_with, planned, small_shot }
import ../rules/worksheet { Worksheet }

with test_tabs

// A date's parts are the month, day, year, hour, minute, and AM or PM.
fn press_and_leave(tab: BrowserTab, label: Str, keys: Str) {
  tab.focus(label)
  for key in keys.words() { tab.press(key) }
  tab.focus("Frames")
}

fn is_marked(tab: BrowserTab, label: Str) -> Bool { tab.attribute(label, "aria-invalid") == "true" }

fn expect_plan_waits_for(tab: BrowserTab, label: Str) {
  expect planned(tab).is_empty() and figures(tab).is_empty()
  expect not tab.is_visible("Copy the settings")
  expect tab.texts(css("#plan .obstacle li")) == ["Give the {label.lower_ascii()}."]
  expect is_marked(tab, label) and tab.count(css(".mistake")) == 1
}

test "a start with no AM or PM gives no plan until it's finished" {
  set_time_limit(120s)
  tab = open_with(Worksheet { ..small_shot(), start: none })
  press_and_leave(tab, "Start", "0 3 0 1 2 0 2 7 right 1 1 4 5")
  expect_plan_waits_for(tab, "Start")
  press_and_leave(tab, "Start", "right right right right right a")
  expect planned(tab) == ["10", "20", "40"] and figures(tab)[4] == "12:00 PM"
  expect not is_marked(tab, "Start")
}

test "a deadline with no month gives no plan until that's typed again" {
  set_time_limit(120s)
  tab = open_with(small_shot())
  press_and_leave(tab, "Deadline", "backspace")
  expect_plan_waits_for(tab, "Deadline")
  press_and_leave(tab, "Deadline", "0 3")
  expect planned(tab) == ["10", "50", "100"] and not is_marked(tab, "Deadline")
}

test "a year with two digits is half typed, and isn't a start that has passed" {
  set_time_limit(120s)
  tab = open_with(small_shot())
  press_and_leave(tab, "Start", "right right 2 7")
  expect_plan_waits_for(tab, "Start")
  press_and_leave(tab, "Start", "right right 2 0 2 7")
  expect planned(tab) == ["10", "50", "100"]
}

test "a day that doesn't exist gives no plan" {
  set_time_limit(120s)
  tab = open_with(small_shot())
  press_and_leave(tab, "Deadline", "0 4 3 1")
  expect_plan_waits_for(tab, "Deadline")
}

test "the parts that were typed stay through a click elsewhere, and there's one message" {
  set_time_limit(120s)
  tab = open_with(small_shot())
  press_and_leave(tab, "Start", "backspace")
  tab.click("Half")
  tab.click("All")
  expect tab.texts(role(:alert)).filter(it => it != "") == ["Finish the date and its time."]
  press_and_leave(tab, "Start", "0 3")
  expect tab.value("Start") == "2027-03-01T10:00" and planned(tab) == ["10", "50", "100"]
}

test "clearing a half-typed start brings the plan back, from now" {
  set_time_limit(120s)
  tab = open_with(Worksheet { ..small_shot(), start: none })
  press_and_leave(tab, "Start", "0 3")
  expect_plan_waits_for(tab, "Start")
  match each(0..3) {
    0 => press_and_leave(tab, "Start", "backspace")
    1 => tab.type("Start", "")
    else => tab.click("Start now instead")
  }

  expect tab.is_visible("Starts Mar 1, 2027, 9:01 AM") and tab.count(css("input:invalid")) == 0
}

test "a half-typed start is kept as a mistyped number is, and stays with its own shot" {
  set_time_limit(120s)
  tab = open_with(small_shot(), example: Worksheet { ..small_shot(), start: none })
  press_and_leave(tab, "Start", "backspace")
  expect_plan_waits_for(open_tab("/"), "Start")
  tab.click("Example shot")
  expect planned(tab) == ["10", "50", "100"] and tab.count(css("input:invalid")) == 0
  tab.click("My shot")
  tab.reload()
  press_and_leave(tab, "Start", "right")
  expect_plan_waits_for(tab, "Start")
}

test "Start over clears a half-typed start, and Undo keeps one that was typed since" {
  set_time_limit(120s)
  tab = open_with(worksheet.blank())
  press_and_leave(tab, "Start", "0 3")
  tab.click("Start over")
  expect not is_marked(tab, "Start") and tab.count(css("input:invalid")) == 0
  tab.close()

  again = open_with(small_shot())
  again.click("Start over")
  press_and_leave(again, "Start", "0 3")
  again.click("Undo")
  expect_plan_waits_for(again, "Start")
}

test "a time that the clocks skip is shown as the one that's planned for" {
  set_time_limit(120s)
  tab = open_with(small_shot(), zone: "America/New_York")
  tab.type("Deadline", "2027-03-14T02:30")
  tab.focus("Frames")
  expect tab.value("Deadline") == "2027-03-14T03:30" and tab.is_visible("Due Mar 14, 2027, 3:30 AM")
}

test "the last minute that can be typed is kept, in the zones furthest from UTC" {
  set_time_limit(120s)
  tab = open_with(small_shot(), zone: each("Pacific/Pago_Pago", "Pacific/Kiritimati"))
  tab.type("Deadline", "9999-12-31T23:59")
  tab.focus("Frames")
  tab.reload()
  expect tab.value("Deadline") == "9999-12-31T23:59" and planned(tab) == ["10", "50", "100"]
}

// What a field shows, in the words of the schedule. The tab's zone is UTC.
fn in_words(shown: Str) -> Text {
  moment = time.parse("{shown}:00Z") else panic("the field has a whole date")
  (day, clock) = (time.date(moment), time.time_of_day(moment))
  month = time.month_names[day.month - 1][..3]
  hour = "{(clock.hour + 11) % 12 + 1}:{clock.minute.zero_pad(2)}"
  "{month} {day.day}, {day.year}, {hour} {if clock.hour < 12 { "AM" } else { "PM" }}"
}

fn is_whole(shown: Str) -> Bool { shown.size == "2027-03-01T10:00".size and shown >= "1000" }

// It's the browser that says whether a field is half typed, and not the page.
fn expect_plan_goes_by_the_fields(tab: BrowserTab) {
  for label in ["Start", "Deadline"] {
    if tab.count(css("[aria-label={label}]:invalid")) == 1 { expect is_marked(tab, label) }
    if is_marked(tab, label) {
      expect not is_whole(tab.value(label)) and not tab.is_visible("Copy the settings")
      expect tab.has_text(css("#plan .obstacle"), "the {label.lower_ascii()}")
      return
    }
  }

  (start, deadline) = (max(tab.value("Start"), "2027-03-01T09:01"), tab.value("Deadline"))
  if tab.is_visible("Copy the settings") {
    expect tab.texts(css(".ends span")) == ["Starts {in_words(start)}", "Due {in_words(deadline)}"]
  } else {
    // The shot needs under three minutes, so any later day would do.
    expect deadline == "" or deadline[..10] <= start[..10]
  }
}

test "whatever keys are pressed in the dates, a plan goes by just what their fields show" {
  set_time_limit(180s)
  var rng = random.new(each(1..=3)), plans = 0, marks = 0
  var sheet = small_shot()
  sheet.deadline = sheet.deadline.map(it => it + 20_000h)
  tab = open_with(sheet, example: small_shot())
  keys = ["backspace", "backspace", "up", "down", "0", "1", "7", "p", "right", "2 0 2 8 1"]
  for _ in 0..25 {
    label = if rng.below(2) == 0 { "Start" } else { "Deadline" }
    match rng.below(10) {
      0 => tab.reload()
      1 => tab.click(["My shot", "Example shot"][rng.below(2)])
      2 => tab.click("Half")
      3 | 4 | 5 => {
        tab.type("Start", ["", "2027-03-01T10:30"][rng.below(2)])
        tab.type("Deadline", "2029-06-15T18:00")
        tab.focus("Frames")
      }
      else => {
        pressed = List.filled_by(1 + rng.below(3), _ => keys[rng.below(keys.size)]).join(" ")
        press_and_leave(tab, label, "right ".repeat(rng.below(6)) + pressed)
      }
    }

    expect_plan_goes_by_the_fields(tab)
    if tab.is_visible("Copy the settings") { plans += 1 }
    if tab.count(css(".mistake")) > 0 { marks += 1 }
  }

  expect plans > 0 and marks > 0
}
