import test_tabs { BrowserTab, css, open_tab }
import ../helpers { lopsided_shot, open_with, planned, shot_of, small_shot }

with test_tabs

fn number(tab: BrowserTab, selector: Str, name: Str) -> F64 {
  (tab.attribute(css(selector), name) else "").to_float() else panic("it's a number")
}

// The noise falls from 80 to 9.6, so every layer would need 8⅓ times its samples. That makes a
// frame 343⅓ s, and the shot 9.54 hours. The chart is 15% wider than that, and 8.94% high.
test "the chart puts the plan and the even alternative where they belong" {
  tab = open_with(small_shot())
  expect tab.is_visible(
    "Raising every layer alike would take about 9.54 farm hours to look this clean. This plan takes 5."
  )
  expect tab.texts(css(".grain-tick")) == ["0%", "2%", "4%", "6%", "8%"]
  expect tab.texts(css(".hours-tick")) == ["0", "2", "4", "6", "8", "10"]
  expect number(tab, "circle.targeted", "cx") == 241.5
    and number(tab, "circle.targeted", "cy") == 144.7
  expect number(tab, "circle.even", "cx") == 415.2

  // At 10.97 hours a frame has 395 s, which gives 2.0% where it helps, and 2.9% if it's spread.
  targeted = tab.attribute(css("polyline.targeted"), "points") else ""
  even = tab.attribute(css("polyline.even"), "points") else ""
  expect targeted.starts_with("103.2,14 ") and targeted.ends_with(" 470,169.5")
  expect even.starts_with("103.2,14 ") and even.ends_with(" 470,149.5")
}

test "there's no chart for a plan that only cuts" {
  tab = open_with(small_shot())
  expect tab.is_visible("What the diagnosis is worth")
  tab.type("Farm hours", "1")
  expect not tab.is_visible("What the diagnosis is worth")
}

fn targeted_points(tab: BrowserTab) -> List<(F64, F64)> {
  (tab.attribute(css("polyline.targeted"), "points") else "").words().list().map(point => {
    [x, y] = point.split(',').list().filter_map(it => it.to_float()) else panic("it's a point")
    (x, y)
  })
}

test "with the switch on, the curve passes through a plan that takes fewer hours than the test" {
  tab = open_with(lopsided_shot("16.9", moves_samples: true))
  dot = (number(tab, "circle.targeted", "cx"), number(tab, "circle.targeted", "cy"))
  points = targeted_points(tab)
  expect points[1..points.size - 1].has(dot)
  expect points.all(((x, y)) => 50.0 <= x <= 470.0 and 14.0 <= y <= 214.0)
}

// The axis starts at 50, and the plan's dot is at 30 hours.
test "the curve has no point under the 26.3 hours that the caps need" {
  var sheet = lopsided_shot("30", moves_samples: true)
  sheet.deadline = sheet.start.map(it => it + 8h)
  sheet.caps[:fog] = :trace
  tab = open_with(sheet)
  hour_width = (number(tab, "circle.targeted", "cx") - 50.0) / 30.0
  first_hours = ((targeted_points(tab).map(it => it.0).min() else 0.0) - 50.0) / hour_width
  expect 26.3 <= first_hours < 28.0
}

fn sentence(tab: BrowserTab) -> Text { tab.texts(css("#plan figcaption")).join("") }

test "fewer hours that would leave the glass grainier aren't said to look as clean" {
  var sheet = shot_of(240, "3000", [(:bounce, :trace, 16, 20), (:glass, :severe, 16, 60)])
  sheet.reaches[:glass] = :tenth
  tab = open_with(sheet)
  expect planned(tab) == ["64", "9,216"]
  expect sentence(tab)
    == "Raising every layer alike would take about 299 farm hours, and this plan takes 2,309.34. But that would match only the frame's grain, and leave the glass at 1.6%, against 0.5% in this plan."
  tab.type("Farm hours", "300")
  expect sentence(tab)
    == "Raising every layer alike would take about 184 farm hours, and this plan takes 299.84. But that would match only the frame's grain, and leave the glass at 2.0%, against 1.4% in this plan."
}

test "the example would need more hours to look as clean" {
  expect sentence(open_tab("/"))
    == "Raising every layer alike would take about 387 farm hours to look this clean. This plan takes 107.97."
}
