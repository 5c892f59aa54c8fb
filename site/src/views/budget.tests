import test_tabs { BrowserTab, css, open_tab, role, wait }
import ../helpers { copied, figures, grain_in, open_with, planned, slide_to, small_shot }

with test_tabs

fn copied_counts(tab: BrowserTab) -> List<Text> {
  copied(tab).lines().filter(line => line.starts_with("  ")).map(line => "{line.trim()}")
}

fn is_trial(tab: BrowserTab) -> Bool { tab.count(css(".trial")) == 1 }

fn open_trial() -> BrowserTab {
  tab = open_with(small_shot())
  tab.type("Farm hours", "5.25")
  slide_to(tab, "12")
  tab
}

test "a trial of 12 hours is previewed, while the plan that's copied keeps to my 5.25" {
  tab = open_trial()
  expect figures(tab) == ["1.9%", "from 8.9%", "12", "of 12", "11:12 AM", "Mar 1, 2027"]
  expect tab.value("Farm hours") == "5.25" and planned(tab) == ["10", "53", "106"]
  expect copied_counts(tab)
    == ["Direct light: 10 (was 10)", "Bounce light: 53 (was 10)", "Fog: 106 (was 10)"]
  expect tab.texts(css(".trial p, .tag.after")) == [
    "Trial: 12 h (yours: 5.25)",
    "This is a trial of 12 farm hours. The settings below still use your own 5.25.",
  ]
  tab.reload()
  expect figures(tab)[0] == "3.0%" and not is_trial(tab)
}

test "keeping a trial makes its hours mine" {
  tab = open_trial()
  tab.click("Make these my hours")
  expect not is_trial(tab) and tab.is_focused("Try another budget")
  tab.reload()
  expect tab.value("Farm hours") == "12" and planned(tab) == ["10", "134", "268"]
  expect copied_counts(tab)
    == ["Direct light: 10 (was 10)", "Bounce light: 134 (was 10)", "Fog: 268 (was 10)"]
}

test "a trial ends by its button, at my own hours, with any answer, or on leaving the shot" {
  set_time_limit(120s)
  tab = open_trial()
  expect is_trial(tab)
  match each(0..7) {
    0 => tab.click("End the trial")
    1 => slide_to(tab, "5.25")
    2 => tab.click("A few")
    3 => tab.type("Start", "2027-03-01T10:05")
    4 => open_tab("/").type("Machines", "11")
    5 => {
      tab.click("Example shot")
      tab.click("My shot")
    }
    else => {
      tab.click("Start over")
      tab.click("Undo")
    }
  }

  expect not is_trial(tab) and tab.texts(css(".tag.after")) == ["Planned"]
  expect figures(tab)[0] == "3.0%" and tab.value("Farm hours") == "5.25"
  expect tab.value("Try another budget") == "8"
}

test "a trial outlasts what changes no answer, but not a visit to a shot that's just the same" {
  set_time_limit(120s)
  tab = open_with(small_shot(), example: small_shot())
  slide_to(tab, "12")
  tab.click("My shot")
  tab.click("Clean")
  tab.click("Next: Bounce light")
  tab.focus("Deadline")
  tab.click("Copy the settings")
  wait(61s)
  expect is_trial(tab)
  tab.click("Example shot")
  expect not is_trial(tab)
}

test "Start over ends a trial, even where there's no answer to put back" {
  tab = open_tab("/")
  slide_to(tab, "200")
  tab.click("Start over")
  expect not is_trial(tab) and figures(tab)[3] == "of 120"
}

test "the slider has a stop for my own hours, whether or not they're round" {
  tab = open_with(small_shot())
  expect tab.value("Try another budget") == "7"

  // These frames take the tried hours off the slider.
  slide_to(tab, "1")
  tab.type("Frames", "1000")
  expect tab.value("Try another budget") == "0"
  tab.type("Frames", "100")
  for (hours, position) in [("11.5", "11"), ("0.01", "0"), ("9999999", "21"), ("2.50", "4")] {
    tab.type("Farm hours", hours)
    expect tab.value("Try another budget") == position and not is_trial(tab)
  }
}

test "each stop previews just what typing its hours gives, and changes nothing else" {
  set_time_limit(120s)
  tab = open_with(small_shot())
  tab.type("Farm hours", "5.25")
  (stored, sent) = (tab.stored(:local, "shots"), tab.texts(css("#plan")))
  typing = open_tab("/", browser: "other")
  typing.store(:local, "shots", stored)
  stops = "1 1.2 1.5 2 2.5 3 4 5 5.25 6 8 10 12 15 20 25 30 40 50 60 80 100".words().list()
  for position, hours in stops {
    tab.type("Try another budget", "{position}")
    typing.type("Farm hours", hours)
    expect figures(tab) == figures(typing) and figures(tab)[3] == "of {hours}"
    expect tab.texts(css(".verdict .note")) == typing.texts(css(".verdict .note"))
    expect tab.stored(:local, "shots") == stored and tab.texts(css("#plan")) == sent
  }
}

test "a trial with too few hours says why, and one with enough gives nothing to copy" {
  tab = open_with(small_shot())
  tab.type("Loading time", "1000")
  tab.type("Machines", "100")
  tab.type("Farm hours", "40")
  slide_to(tab, "25")
  expect is_trial(tab) and figures(tab).is_empty() and not planned(tab).is_empty()
  expect tab.is_visible("Trial: 25 h (yours: 40), no plan")
  expect tab.texts(css(".obstacle"))
    == ["Not even one sample in each layer fits. That would take 27.89 farm hours."]

  tab.type("Farm hours", "20")
  slide_to(tab, "1,200")
  expect figures(tab)[3] == "of 1,200" and not tab.is_visible("Copy the settings")
  tab.click("Make these my hours")
  expect tab.value("Farm hours") == "1200" and tab.is_visible("Copy the settings")
}

test "a trial's spare hours aren't offered as mine to give back" {
  tab = open_with(small_shot())
  tab.type("Machines", "100")
  tab.type("Farm hours", "90")
  slide_to(tab, "100")
  expect tab.has_text(css(".verdict .note"), "stops there, and the trial has 10.27 hours to spare.")
  expect tab.has_text(css("#plan .note"), "stops there, and 0.27 hours are yours to give back.")
}

test "the preview has the trial's grain" {
  set_time_limit(120s)
  tab = open_with(small_shot())
  slide_to(tab, "2")
  wait(1s)
  expect figures(tab)[0] == "5.9%"
  expect grain_in(tab, role(:img, "The planned frame"), 700.0, 200.0).is_near(5.9, 1.3)
}
