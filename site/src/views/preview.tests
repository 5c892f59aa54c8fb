import test_tabs { BrowserTab, css, open_tab, role, wait }
import ../helpers { open_with, small_shot }
import ../rules/specks { Sighting }

with test_tabs

test "the two sides meet at the divider, even when the picture is zoomed and moved" {
  set_time_limit(120s)
  tab = open_with(small_shot())
  wait(1s)
  tab.type("Divider between the test frame and the plan", "30")
  tab.click("Zoom in")
  tab.point_at(css(".screen"), 600.0, 100.0)
  tab.pointer_down()
  tab.point_at(css(".screen"), 500.0, 100.0)
  tab.pointer_up()
  wait(2s)
  expect tab.bounding_box(css(".sides")).width == 1600.0
  expect tab.bounding_box(css(".planned")).x.is_near(tab.bounding_box(css(".divider")).x + 1.0, 1.0)
}

// Counts the white pixels in a block of the fog.
fn specks_planned(tab: BrowserTab) -> Int {
  List
    .filled_by(
      300,
      i => tab.color_at(
        role(:img, "The planned frame"),
        F64(720 + i % 30 * 2),
        F64(180 + i / 30 * 2),
      ),
    )
    .count(color => color.g > 240)
}

test "the planned frame has its fireflies until they're fixed" {
  set_time_limit(120s)
  var sheet = small_shot()
  sheet.sightings[:fog] = Sighting { amount: :many, motion: :moving }
  tab = open_with(sheet)
  wait(1s)
  expect specks_planned(tab) == 0
  tab.click("Fix the fireflies too")
  expect specks_planned(tab) > 0
}

test "the divider waits for the scene, and so doesn't cover the words about tracing it" {
  set_time_limit(120s)
  tab = open_tab("/")
  divider = css(".screen .divider, .screen input")
  expect tab.is_visible("Tracing the scene…") and tab.count(divider) == 0
  wait(1s)
  expect not tab.is_visible("Tracing the scene…") and tab.count(divider) == 2
}

test "nothing lies over the words about tracing, on a desk or on a phone" {
  set_time_limit(120s)
  tab = open_tab("/")
  for width in [1280, 360] {
    tab.resize(width, 800)

    // The words are in the middle of their element, and take up less than 160 pixels by 24.
    words = tab.bounding_box(css(".waiting"))
    (x, y) = (words.x + words.width / 2.0, words.y + words.height / 2.0)

    // The picture comes first, and all that follows it is drawn on top.
    for place in 2..=tab.count(css(".screen > *")) {
      overlay = css(".screen > :nth-child({place}):not(.waiting)")
      if tab.count(overlay) == 0 { continue }
      box = tab.bounding_box(overlay)
      is_beside = box.x >= x + 80.0 or box.x + box.width <= x - 80.0
      expect is_beside or box.y >= y + 12.0 or box.y + box.height <= y - 12.0
    }
  }
}
