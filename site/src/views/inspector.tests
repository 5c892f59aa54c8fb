import test_tabs { BrowserTab, css, open_tab, role, wait }
import ../helpers { figures, inspect, magnified_grain_in, open_with, shares, small_shot }

with test_tabs

fn findings(tab: BrowserTab) -> List<Text> { tab.texts(css(".layer-tab small")) }
fn pressed(tab: BrowserTab) -> List<Text> { tab.texts(css(".questions [aria-pressed=true]")) }

test "a swatch changes its own layer and the verdict, and is remembered" {
  tab = open_with(small_shot())
  tab.click("Next: Bounce light")
  expect pressed(tab)[..2] == ["Medium 4%", "All"]
  tab.click("Severe 12%")
  expect shares(tab) == ["clean", "69%", "31%"]
  expect tab.is_visible("Most of the grain comes from the bounce light")
  tab.reload()
  out = "Not in this shot"
  expect findings(tab) == ["Clean", "Severe grain", out, out, out, "Heavy grain"]
}

test "a layer that lights less of the frame takes less of the blame" {
  tab = open_with(small_shot())
  inspect(tab, :fog)
  tab.click("A quarter")
  expect shares(tab) == ["clean", "50%", "50%"]
  expect tab.is_visible("The worst grain is shared by the bounce light and the fog")
}

test "a layer that's left out keeps its answers for when it comes back" {
  tab = open_with(small_shot())
  before = figures(tab)
  inspect(tab, :fog)
  tab.click("In this shot")
  expect shares(tab) == ["clean", "100%"]
  tab.click("In this shot")
  expect figures(tab) == before
}

test "the example's fog looks like the swatch that it's matched to, whichever is chosen" {
  set_time_limit(120s)
  tab = open_tab("/")
  wait(1s)
  inspect(tab, :fog)
  tab.click("Clean")
  for (target, percent) in [
    (css(".middle canvas"), 8.0),
    (css(".column button:nth-child(7) canvas"), 8.0),
    (css(".column button:nth-child(3) canvas"), 2.0),
  ] {
    expect magnified_grain_in(tab, target).is_near(percent, 0.15 * percent)
  }
}

fn loupe_style(tab: BrowserTab) -> List<Text> {
  style = tab.attribute(css(".loupe"), "style") else ""
  style.replace("; ", ";").split(';').list().filter(it => it != "").map(it => "{it}").sorted()
}

test "the loupe follows a drag and the arrow keys, and stays on the picture" {
  set_time_limit(120s)
  tab = open_tab("/")
  wait(1s)
  stage = css(".inspected")
  tab.point_at(stage, 300.0, 200.0)
  tab.pointer_down()
  tab.point_at(stage, 3.0, 3.0)
  tab.pointer_up()
  tab.point_at(stage, 300.0, 200.0)
  expect loupe_style(tab) == ["height: 14.222%", "left: 0%", "top: 0%", "width: 8%"]
  tab.press_in(stage, "left")
  tab.press_in(stage, "right")
  expect loupe_style(tab) == ["height: 14.222%", "left: 1%", "top: 0%", "width: 8%"]
}

test "the loupe lands under the pointer, and a drag that's interrupted lets go of it" {
  set_time_limit(120s)
  tab = open_tab("/")
  wait(1s)
  stage = css(".inspected")
  tab.point_at(stage, 300.0, 200.0)
  tab.pointer_down()
  tab.fire_event(stage, "pointercancel")
  tab.point_at(stage, 500.0, 100.0)
  (picture, loupe) = (tab.bounding_box(stage), tab.bounding_box(css(".loupe")))
  expect (loupe.x + loupe.width / 2.0 - picture.x).is_near(300.0, 2.0)
  expect (loupe.y + loupe.height / 2.0 - picture.y).is_near(200.0, 2.0)
}
