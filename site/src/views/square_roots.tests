// The passage for a renderer that squares its settings, and what its button copies.
import test_tabs { BrowserTab, css, open_blank_tab, open_tab }
import ../helpers {
  copied, figures, inspect, lopsided_shot, open_with, planned, shot_of, slide_to, switch,
}
import ../rules/layers { Grain, Layer }

with test_tabs

const heading = "If your renderer squares its settings"
const button = "Copy the square roots"

fn lines(tab: BrowserTab) -> List<Text> { tab.texts(css(".square-roots li")) }
fn settings(tab: BrowserTab) -> List<Text> { lines(tab).map(setting_in) }
fn squared_figures(tab: BrowserTab) -> List<Text> { tab.texts(css(".square-roots dd")) }
fn departures(tab: BrowserTab) -> Text { tab.texts(css(".departures")).join("") }
fn warning(tab: BrowserTab) -> Text { tab.texts(css(".square-roots .warning")).join("") }

fn setting_in(line: Str) -> Text {
  (_, some(rest)) = line.cut_text(": ") else panic("it names its layer")
  rest.cut(' ').0
}

fn was_copied(tab: BrowserTab) -> Bool {
  (tab.copied() else "").contains("squares them\n{lines(tab).join("\n")}\n")
}

fn set_deadline(tab: BrowserTab, deadline: Str) {
  tab.type("Deadline", deadline)
  tab.press("enter")
}

test "the passage has each setting and their figures, and nothing says to round down" {
  tab = open_with(lopsided_shot())
  expect planned(tab) == ["100", "100", "5"] and figures(tab)[0] == "7.4%"
  expect tab.is_visible(heading) and departures(tab) == ""
  expect lines(tab)
    == ["Direct light: 10 (100 samples)", "Bounce light: 10 (100 samples)", "Fog: 2 (4 samples)"]
  expect tab.texts(css(".square-roots dt")) == ["Frame's grain", "Farm hours", "Finishes"]
  expect squared_figures(tab) == ["8.2%", "20.9", "Mar 1, 2027, 11:45 AM"]
  expect tab.texts(css(".settings > small")) == ["Loading adds 5 s to each frame."]
  expect not tab.screen().contains("rounded down")
}

test "80 samples become 81, and the layers keep their order however the table is sorted" {
  tab = open_with(lopsided_shot())
  tab.type("Farm hours", "16.9")
  tab.click(switch)
  expect planned(tab) == ["20", "80", "64"] and settings(tab) == ["4", "9", "8"]
  expect squared_figures(tab) == ["3.2%", "16.6", "Mar 1, 2027, 11:23 AM"]
  tab.click("Planned samples")
  expect planned(tab) == ["20", "64", "80"] and settings(tab) == ["4", "9", "8"]
  expect copied(tab, button) == """
    Settings for a renderer that squares them
    Direct light: 4 (16 samples)
    Bounce light: 9 (81 samples)
    Fog: 8 (64 samples)
    Frame's grain: 3.2%
    Farm hours: 16.6
    Finishes: Mar 1, 2027, 11:23 AM
    """
  expect tab.is_visible("The square roots are copied.")
  expect copied(tab).lines()[1..4]
    == ["  Direct light: 20 (was 100)", "  Bounce light: 80 (was 100)", "  Fog: 64 (was 4)"]
}

test "21 samples give a setting of 5, and specks change only what's copied" {
  tab = open_with(lopsided_shot())
  tab.type("Farm hours", "17.7")
  tab.click(switch)
  expect planned(tab) == ["21", "84", "67"] and settings(tab) == ["5", "9", "8"]
  expect squared_figures(tab) == ["3.1%", "17.5", "Mar 1, 2027, 11:28 AM"]
  before = tab.texts(css(".square-roots"))
  inspect(tab, :fog)
  tab.click("Many")
  expect tab.texts(css(".square-roots")) == before
  [remedy] = tab.texts(css(".specks p")) else panic("only the fog has specks")
  expect copied(tab, button).lines()[3..6] == ["Fog: 8 (64 samples)", remedy, "Frame's grain: 3.1%"]
}

test "counts that are squares already have the plan's own figures" {
  tab = open_with(lopsided_shot())
  tab.type("Farm hours", "300")
  set_deadline(tab, "2027-03-03T10:00")
  expect planned(tab) == ["100", "1,600", "1,024"] and settings(tab) == ["10", "40", "32"]
  expect squared_figures(tab) == ["0.7%", "272.9", "Mar 2, 2027, 8:45 AM"]
  [grain, _, hours, _, time, day] = figures(tab) else panic("there are six figures")
  expect squared_figures(tab) == [grain, hours, "{day}, {time}"]
}

test "there's no passage until there's a plan" {
  tab = open_with(lopsided_shot())
  tab.click(switch)
  tab.type("Fog cap", "Trace (1%)")
  expect planned(tab).is_empty() and not tab.is_visible(heading) and not tab.is_visible(button)
  tab.type("Farm hours", "26.3")
  set_deadline(tab, "2027-03-01T12:12")
  expect settings(tab) == ["1", "1", "16"]
  expect squared_figures(tab) == ["20.6%", "26.3", "Mar 1, 2027, 12:12 PM"]
  expect copied(tab, button).lines()[1] == "Direct light: 1 (1 sample)"
}

test "a trial doesn't reach the passage until its hours are mine" {
  tab = open_with(lopsided_shot())
  set_deadline(tab, "2027-03-01T18:00")
  before = copied(tab, button)
  slide_to(tab, "30")
  expect settings(tab) == ["10", "10", "2"]
  expect copied(tab, button) == before and was_copied(tab)
  expect squared_figures(tab) == ["8.2%", "20.9", "Mar 1, 2027, 11:45 AM"]
  tab.click("Make these my hours")
  expect planned(tab) == ["100", "108", "87"] and settings(tab) == ["10", "10", "9"]
  expect squared_figures(tab) == ["2.7%", "28.6", "Mar 1, 2027, 12:23 PM"]
  expect copied(tab, button).lines()[3] == "Fog: 9 (81 samples)"
}

test "the most samples give a setting of 316, and layers that are left out get none" {
  tab = open_with(lopsided_shot())
  for layer in lopsided_shot().layers()[..2] {
    inspect(tab, layer)
    tab.click("In this shot")
  }

  tab.type("Fog samples", "1000")
  tab.type("Farm hours", "300")
  set_deadline(tab, "2027-03-01T18:00")
  expect planned(tab) == ["100,000"] and lines(tab) == ["Fog: 316 (99,856 samples)"]
  expect squared_figures(tab) == ["0.8%", "40.45", "Mar 1, 2027, 1:23 PM"]
}

// Nine samples of fog take 21.4 hours, and end at 11:47.
test "a setting isn't rounded up past the budget or the deadline, and the passage says so" {
  (hours, deadline) = each(("21.2", "2027-03-01T12:00"), ("99", "2027-03-01T11:46"))
  tab = open_with(lopsided_shot(hours))
  set_deadline(tab, deadline)
  expect planned(tab) == ["100", "100", "7"] and settings(tab) == ["10", "10", "2"]
  expect squared_figures(tab) == ["8.2%", "20.9", "Mar 1, 2027, 11:45 AM"]
  expect departures(tab)
    == "Fog is set to 2 and not 3, so that the frames fit the farm hours and the deadline."
}

test "the example has its own settings with the switch off and on" {
  tab = open_tab("/")
  expect planned(tab) == ["16", "104", "76", "8", "63", "171"]
  expect settings(tab) == ["4", "10", "9", "2", "8", "13"]
    and squared_figures(tab)[..2] == ["2.1%", "105.92"]
  tab.click(switch)
  expect planned(tab) == ["8", "110", "81", "3", "67", "180"]
  expect settings(tab) == ["3", "10", "9", "2", "8", "13"]
    and squared_figures(tab)[..2] == ["2.1%", "103.15"]
}

test "of two layers that are alike, the first gets the odd sample and the higher setting" {
  tab = open_with(shot_of(36, "0.41", [(:bounce, :medium, 4, 4), (:fog, :medium, 4, 4)]))
  expect planned(tab) == ["21", "20"]
    and settings(tab) == ["5", "4"]
    and squared_figures(tab)[0] == "2.6%"
}

test "of two layers that are alike, the last is lowered to pay for another" {
  layers = [(Layer.bounce, Grain.severe, 4, 120), (:glass, :severe, 4, 30), (:fog, :severe, 4, 30)]
  tab = open_with(shot_of(36, "2.3", layers))
  tab.click(switch)
  expect planned(tab) == ["4", "7", "7"] and settings(tab) == ["2", "3", "2"]
  expect squared_figures(tab)[..2] == ["18.8%", "2.18"]
  expect departures(tab)
    == "Fog is set to 2 and not 3, so that the frames fit the farm hours and the deadline."
}

test "the example's clean glass isn't rounded up from 8 samples to 9" {
  tab = open_tab("/")
  expect planned(tab)[3] == "8" and lines(tab)[3] == "Glass: 2 (4 samples)"
  expect departures(tab).contains("Glass is set to 2 and not 3, since a clean layer")
}

test "if no squared settings keep a cap, the passage says what they would take" {
  tab = open_with(lopsided_shot("4.29", moves_samples: true))
  tab.type("Fog cap", "Mild (3%)")
  expect not planned(tab).is_empty() and lines(tab).is_empty() and squared_figures(tab).is_empty()
  expect tab.texts(css(".square-roots > *")) == [
    heading,
    "The cap on the fog doesn't fit with squared settings. That would take 4.3 farm hours.",
  ]
  expect not tab.is_visible(button)
  tab.type("Farm hours", "4.3")
  expect settings(tab) == ["1", "1", "6"] and tab.is_visible(button)
}

test "the square roots can be copied by keyboard, and nothing is saved" {
  tab = open_with(lopsided_shot())
  saved = tab.stored(:local, "shots")
  tab.focus("Hours in all")
  tab.press("tab")
  expect tab.is_focused(button)
  tab.press("enter")
  expect was_copied(tab)
  expect tab.stored(:local, "shots") == saved
}

test "the passage fits a phone, and its button can be tapped" {
  set_time_limit(120s)
  tab = open_blank_tab()
  tab.add_touch_screen()
  tab.resize(360, 740)
  tab.visit("/")
  tab.tap(button)
  expect was_copied(tab)
  expect not tab.overflows_horizontally(css("html"))
  expect not tab.overflows_horizontally(css(".square-roots"))
}

// The frame has 756 s. The fog's cap takes 290 of them in the plan and 360 when it's squared, so
// the other layers' settings, whose samples take a millisecond, are worked up all the way from 1.
test "six layers with nearly the most samples can pay for a cap" {
  set_time_limit(120s)
  var sheet = lopsided_shot("0.21", moves_samples: true)
  sheet.left_out = []
  for layer in sheet.layers()[..5] {
    sheet.grains[layer] = :severe
    sheet.reaches[layer] = :all_over
    sheet.typed[:samples(layer)] = "1000"
    sheet.typed[:time(layer)] = "1"
  }

  sheet.reaches[:fog] = :tenth
  sheet.caps[:fog] = :mild
  sheet.typed[:time(:fog)] = "40"
  sheet.typed[:setup] = "0"
  sheet.typed[:frames] = "1"
  tab = open_with(sheet)
  expect planned(tab)[5] == "29"
  expect settings(tab) == ["282", "282", "281", "281", "281", "6"]
    and squared_figures(tab)[1] == "0.21"
}

test "more hours don't trade the settings for far grainier ones" {
  tab = open_with(shot_of(36, "1.62", [(:bounce, :severe, 4, 120), (:fog, :severe, 4, 30)]))
  tab.click(switch)
  expect planned(tab) == ["3", "9"] and settings(tab) == ["2", "2"]
  expect squared_figures(tab)[..2] == ["17.0%", "1.5"] and warning(tab) == ""
  expect departures(tab)
    == "Fog is set to 2 and not 3, so that the frames fit the farm hours and the deadline."
  tab.type("Farm hours", "1.51")
  expect settings(tab) == ["2", "2"]
}

test "with the switch off, no setting goes below its root rounded down to pay for another" {
  tab = open_with(shot_of(36, "1.2", [(:bounce, :trace, 16, 60), (:fog, :severe, 1, 20)]))
  expect planned(tab) == ["16", "3"]
    and settings(tab) == ["4", "1"]
    and squared_figures(tab)[0] == "12.0%"
  expect warning(tab) == ""
}

test "settings that are grainier than the test frame come with a warning, which is copied last" {
  tab = open_with(shot_of(36, "0.6", [(:bounce, :medium, 8, 60)]))
  inspect(tab, :bounce)
  tab.click("A few")
  expect planned(tab) == ["8"] and settings(tab) == ["2"] and squared_figures(tab)[0] == "5.7%"
  expect warning(tab) == "These settings are grainier than the test frame's 4.0%."
  expect copied(tab, button).ends_with("\nFinishes: {squared_figures(tab)[2]}\n{warning(tab)}")
  tab.type("Farm hours", "0.68")
  expect planned(tab) == ["9"] and settings(tab) == ["3"] and squared_figures(tab)[0] == "3.8%"
  expect warning(tab) == ""
    and copied(tab, button).ends_with("\nFinishes: {squared_figures(tab)[2]}")
}

// A setting of 10 leaves 4.04% after a test of 102 samples, and 4.06% after one of 103.
test "the warning goes by the figures as they're shown" {
  (samples, figure, is_warned) = each((102, "4.0%", false), (103, "4.1%", true))
  tab = open_with(shot_of(36, "0.6", [(:bounce, :medium, samples, 60)]))
  expect settings(tab) == ["10"] and squared_figures(tab)[0] == figure
  expect (warning(tab) != "") == is_warned
}
