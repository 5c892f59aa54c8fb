import test_tabs { css, open_tab }
import ../helpers { figures, open_with, small_shot }

with test_tabs

test "each of the farm's figures changes the plan" {
  tab = open_with(small_shot())
  tab.type("Machines", "4")
  expect figures(tab)[2..5] == ["5", "of 5", "11:15 AM"]
  tab.type("Frames", "200")
  expect figures(tab)[..5] == ["4.9%", "from 8.9%", "5", "of 5", "11:15 AM"]
  tab.type("Farm hours", "7.5")
  tab.type("Reserve", "20")
  expect figures(tab)[2..5] == ["6", "of 7.5", "11:30 AM"]
}

test "a slower test frame leaves less for samples" {
  tab = open_with(small_shot())
  tab.type("Loading time", "1:00")
  tab.type("Direct light time", "1m")
  expect figures(tab)[0] == "4.9%"
  tab.type("Fog samples", "5")
  expect figures(tab)[0] == "4.9%" and tab.value("Fog time") == "10"
}

test "the samples' fields say that they take real samples" {
  tab = open_with(small_shot())
  expect tab.has_text(css(".timings #samples-hint"), "A squared setting of 3 is typed as 9.")
  expect tab.attribute("Fog samples", "aria-describedby") == "samples-hint"
  expect tab.attribute("Fog time", "aria-describedby") is none
}

test "a mistyped field says what it wants, and there's no plan until it's mended" {
  tab = open_with(small_shot())
  tab.type("Fog samples", "2.5")
  expect tab.texts(css(".mistake")) == ["Type a whole number from 1 to 100000."]
  expect figures(tab).is_empty()
  tab.reload()
  expect tab.value("Fog samples") == "2.5" and figures(tab).is_empty()
  tab.type("Fog samples", "10")
  expect tab.count(css(".mistake")) == 0 and figures(tab)[0] == "3.1%"
}

test "the start and the deadline are in the reader's zone" {
  tab = open_with(small_shot(), zone: "Asia/Tokyo")
  expect tab.value("Start") == "2027-03-01T19:00"
  tab.type("Deadline", "2027-03-01T19:15")
  tab.press("tab")
  expect figures(tab)[2..5] == ["2.5", "of 5", "7:15 PM"]
  tab.type("Start", "2027-03-01T08:00")
  tab.press("tab")
  expect tab.is_visible("That has passed, so the plan starts now.")
  expect figures(tab)[2] == "5"
  tab.type("Deadline", "")
  tab.press("tab")
  expect figures(tab).is_empty()
}

// A browser lets a year have six digits, and the page isn't told of one that it can't read.
test "leaving a year with a digit too many puts back the date that the plan has" {
  set_time_limit(120s)
  (label, hour) = each(("Start", 10), ("Deadline", 12))
  tab = open_with(small_shot())
  tab.focus(label)
  for key in "030120281".chars { tab.press("{key}") }
  tab.focus("Frames")
  expect tab.value(label) == "2028-03-01T{hour}:00"
  tab.reload()
  expect tab.value(label) == "2028-03-01T{hour}:00"
}

test "two tabs that edit different fields both have their say" {
  first = open_with(small_shot())
  second = open_tab("/")
  first.type("Frames", "200")
  second.type("Machines", "4")
  expect figures(first) == figures(second) and figures(first)[4] == "11:15 AM"
}
