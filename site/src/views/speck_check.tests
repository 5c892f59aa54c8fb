import test_tabs { css, open_tab, wait }
import ../helpers { figures, inspect, open_with, shares, small_shot }

with test_tabs

test "specks get a diagnosis, and change neither the blame nor the plan" {
  tab = open_with(small_shot())
  before = (shares(tab), figures(tab))
  diagnosis = css(".speck-check .remedy b")
  expect tab.count(diagnosis) == 0
  tab.click("A few")
  expect tab.texts(diagnosis) == ["Direct light: specks that need a second look."]
  tab.click("They stay put")
  expect tab.texts(diagnosis) == ["Direct light: specks that are part of the scene."]
  expect not tab.is_visible("Fix the fireflies too")
  tab.click("They move")
  tab.click("Many")
  expect tab.texts(diagnosis) == ["Direct light: a swarm of fireflies."]
  expect tab.is_visible("Fix the fireflies too")
  expect (shares(tab), figures(tab)) == before
  tab.click("None")
  expect tab.count(diagnosis) == 0
}

test "another seed gives the example another pattern" {
  set_time_limit(120s)
  tab = open_tab("/")
  wait(1s)
  inspect(tab, :fog)
  before = List.filled_by(5, i => tab.color_at(css(".middle canvas"), F64(10 + 9 * i), 20.0))
  tab.click("Try another seed")
  expect List.filled_by(5, i => tab.color_at(css(".middle canvas"), F64(10 + 9 * i), 20.0))
    != before
}

test "Undo brings back what the specks do, unless that has been chosen again" {
  tab = open_with(small_shot())
  inspect(tab, :fog)
  tab.click("Many")
  tab.click("They move")
  tab.click("Start over")
  tab.click("A few")
  (motion, title) =
    each(("They move", "a few fireflies"), ("They stay put", "specks that are part of the scene"))
  if motion != "They move" { tab.click(motion) }
  tab.click("Undo")
  expect tab.texts(css(".speck-check [aria-pressed=true]")) == ["A few", motion]
  expect tab.texts(css(".speck-check .remedy b")) == ["Fog: {title}."]
}
