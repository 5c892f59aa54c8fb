import test_tabs { css, open_tab, role, wait }
import ./helpers { figures, grain_in, open_with, shares, small_shot }

with test_tabs

// The layers' weights are 9, 16 × 0.5, 36 × 0.1 and 64, which add up to 84.6.
test "a first visit shows the example, with the fog to blame" {
  tab = open_tab("/")
  expect tab.is_visible("Most of the grain comes from the fog")
  expect shares(tab) == ["clean", "11%", "9%", "clean", "4%", "76%"]
  expect tab.attribute(css(".shares [data-layer=fog] .bar"), "style") == "width: 75.7%;"
  expect figures(tab)[..4] == ["1.5%", "from 9.2%", "180", "of 200"]
}

// The grain goes from √(16 + 64) to √(16/5 + 64/10), and ten rounds of 180 s take half an hour.
test "the overview has the plan's grain, hours and finishing time" {
  tab = open_with(small_shot())
  expect shares(tab) == ["clean", "20%", "80%"]
  expect figures(tab) == ["3.1%", "from 8.9%", "5", "of 5", "10:30 AM", "Mar 1, 2027"]
}

test "the finishing time is in the reader's zone" {
  tab = open_with(small_shot(), zone: "Pacific/Kiritimati")
  expect figures(tab)[4..] == ["12:30 AM", "Mar 2, 2027"]
}

test "as time passes, the plan shrinks to keep the deadline, and then there's none" {
  tab = open_with(small_shot())
  wait(164m + 30s)
  expect figures(tab)[2..5] == ["2.5", "of 5", "12:00 PM"]
  wait(15m)
  expect figures(tab).is_empty()
}

test "the preview has the test's grain on one side, and the plan's on the other" {
  tab = open_with(small_shot())
  wait(1s)
  expect grain_in(tab, role(:img, "The test frame"), 700.0, 200.0).is_near(8.9, 2.0)
  expect grain_in(tab, role(:img, "The planned frame"), 700.0, 200.0).is_near(3.1, 0.7)
  tab.type("Divider between the test frame and the plan", "25")
  expect tab.bounding_box(css(".planned")).width == 0.75 * tab.bounding_box(css(".sides")).width
}
