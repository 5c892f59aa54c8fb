import test_tabs { css, open_tab, role, wait }
import ./helpers { figures, grain_in, inspect, open_with, planned, shares, small_shot }
import ./rules/layers { Layer }
import ./rules/worksheet { Worksheet }

with test_tabs

// The layers' weights are 9, 16 × 0.5, 36 × 0.1 and 64, which add up to 84.6.
test "a first visit shows the example, with the fog to blame" {
  tab = open_tab("/")
  expect tab.is_visible("Most of the grain comes from the fog")
  expect shares(tab) == ["clean", "11%", "9%", "clean", "4%", "76%"]
  expect tab.attribute(css(".shares [data-layer=fog] .bar"), "style") == "width: 75.7%;"
  expect figures(tab)[..4] == ["2.0%", "from 9.2%", "107.97", "of 120"]
}

// The grain goes from √(16 + 64) to √(16/5 + 64/10), and ten rounds of 180 s take half an hour.
test "the overview has the plan's grain, hours and finishing time" {
  tab = open_with(small_shot())
  expect shares(tab) == ["clean", "20%", "80%"]
  expect figures(tab) == ["3.1%", "from 8.9%", "5", "of 5", "10:30 AM", "Mar 1, 2027"]
}

test "the finishing time is in the reader's zone" {
  tab = open_with(small_shot(), zone: "Pacific/Kiritimati")
  expect figures(tab)[4..] == ["12:30 AM", "Mar 2, 2027"]
}

test "as time passes, the plan shrinks to keep the deadline, and then there's none" {
  set_time_limit(120s)
  var sheet = small_shot()
  sheet.deadline = sheet.start.map(ten => ten - 30m)
  sheet.start = none
  tab = open_with(sheet)
  wait(14m + 30s)
  expect figures(tab)[2..5] == ["2.5", "of 5", "9:30 AM"]
  wait(15m)
  expect figures(tab).is_empty()
}

test "a render that starts now is moved on as soon as its minute has passed" {
  set_time_limit(120s)
  tab = open_with(Worksheet { ..small_shot(), start: none })

  // This puts the page's five-second ticks out of step with the minute.
  wait(2s)
  tab.reload()
  wait(57s)
  expect tab.is_visible("Starts Mar 1, 2027, 9:01 AM")
  wait(1.5s)
  expect tab.is_visible("Starts Mar 1, 2027, 9:02 AM")
}

test "the preview has the test's grain on one side, and the plan's on the other" {
  set_time_limit(120s)
  tab = open_with(small_shot())
  wait(1s)
  expect grain_in(tab, role(:img, "The test frame"), 700.0, 200.0).is_near(8.9, 2.0)
  expect grain_in(tab, role(:img, "The planned frame"), 700.0, 200.0).is_near(3.1, 0.7)
  tab.type("Divider between the test frame and the plan", "25")
  expect tab.bounding_box(css(".planned")).width == 0.75 * tab.bounding_box(css(".sides")).width
}

test "an artist takes a blank shot all the way to a plan" {
  tab = open_tab("/")
  tab.click("My shot")
  expect shares(tab) == List.filled(6, "?") and figures(tab).is_empty()
  expect tab.texts(css(".verdict .obstacle li"))[0] == "Choose a swatch for 6 layers."
  tab.click("Clean")
  for next in ["Bounce light", "Reflections", "Glass", "Skin and wax"] {
    tab.click("Next: {next}")
    tab.click("In this shot")
  }

  tab.click("Next: Fog")
  tab.click("Heavy 8%")
  expect tab.is_visible("All of the grain comes from the fog")
  for (field, text) in [
    ("Direct light samples", "32"), ("Direct light time", "1:00"), ("Fog samples", "4"),
    ("Fog time", "12"),
    ("Frames", "60"), ("Machines", "6"), ("Farm hours", "10"),
    ("Start", "2027-03-01T22:00"), ("Deadline", "2027-03-02T08:00"),
  ] {
    tab.type(field, text)
    tab.press("tab")
  }

  // Less the reserve, a frame has 540 s. The direct light keeps 60, and the fog's samples take 3
  // each.
  expect tab.texts(css(".samples")) == ["32", "160"]
  expect figures(tab) == ["1.3%", "from 8.0%", "9", "of 10", "11:30 PM", "Mar 1, 2027"]
}

test "the README's worked example gives its figures" {
  set_time_limit(120s)
  tab = open_tab("/")
  tab.click("My shot")
  for (layer, answer) in [
    (Layer.direct, "Clean"), (:bounce, "Medium 4%"), (:fog, "Heavy 8%"),
    (:reflections, "In this shot"), (:glass, "In this shot"), (:skin, "In this shot"),
  ] {
    inspect(tab, layer)
    tab.click(answer)
  }

  for (field, text) in [
    ("Direct light samples", "10"), ("Bounce light samples", "10"), ("Fog samples", "10"),
    ("Direct light time", "20"), ("Bounce light time", "10"), ("Fog time", "10"),
    ("Loading time", "10"), ("Frames", "100"), ("Machines", "10"), ("Farm hours", "5"),
    ("Reserve", "0"), ("Deadline", "2027-03-02T09:00"),
  ] {
    tab.type(field, text)
  }

  expect planned(tab) == ["10", "50", "100"] and figures(tab)[..2] == ["3.1%", "from 8.9%"]
  expect tab.is_visible("100 frames at 3 min each, on 10 machines: 5 farm hours.")
  expect tab.texts(css(".square-roots li"))
    == ["Direct light: 3 (9 samples)", "Bounce light: 7 (49 samples)", "Fog: 10 (100 samples)"]
  expect tab.texts(css(".square-roots dd"))[..2] == ["3.1%", "4.92"]
}

test "the example and the artist's shot don't disturb each other" {
  tab = open_with(small_shot())
  tab.click("Example shot")
  tab.click("Start over")
  tab.type("Frames", "7")
  tab.click("My shot")
  expect tab.value("Frames") == "100"
  tab.click("Example shot")
  tab.reload()
  expect tab.value("Frames") == "7"
}

test "starting over can be undone, even after a second press and a look at the example" {
  tab = open_with(small_shot())
  tab.click("Start over")
  tab.click("Start over")
  expect tab.value("Frames") == ""
  tab.click("Example shot")
  tab.click("Undo")
  expect tab.value("Frames") == ""
  tab.click("My shot")
  expect tab.value("Frames") == "100"
}

test "Start over says that the answers were cleared, and offers Undo for 20 seconds" {
  set_time_limit(120s)
  tab = open_with(small_shot())
  tab.click("Start over")
  expect tab.is_visible("Your answers were cleared.")
  wait(19s)
  expect tab.is_visible("Undo")
  wait(2s)
  expect not tab.is_visible("Undo")
}

test "Start over puts the example back as it was, and Undo changes it again" {
  tab = open_tab("/")
  tab.type("Frames", "7")
  tab.click("Start over")
  expect tab.is_visible("The example is as it was.") and tab.value("Frames") == "240"
  tab.click("Undo")
  expect tab.value("Frames") == "7"
}

test "undoing a start over keeps what has been typed since, in this tab or another" {
  tab = open_with(small_shot())
  other = open_tab("/")
  tab.click("Start over")
  tab.type("Frames", "777")
  other.type("Machines", "55")
  tab.click("Undo")
  expect ["Frames", "Machines", "Farm hours"].map(it => tab.value(it)) == ["777", "55", "5"]
}

test "a deadline that's typed into the example stays when it has passed, until Start over" {
  set_time_limit(120s)
  tab = open_tab("/")
  tab.type("Deadline", "2027-03-01T08:00")
  tab.focus("Frames")
  tab.reload()
  expect tab.value("Deadline") == "2027-03-01T08:00"
  expect tab.has_text(css("#plan .obstacle"), "there's no time to render in")
  tab.click("Start over")
  expect not figures(tab).is_empty()
  tab.close()
  wait(7 * 24h)
  later = open_tab("/")
  expect later.value("Deadline") == "2027-03-09T09:00" and not figures(later).is_empty()
}

test "in an example that was saved before typed deadlines were marked, it counts as the page's" {
  tab = open_tab("/")
  sheet = `{"left_out":[],"typed":[],"start":null,"deadline":"2027-02-01T09:00:00.000Z"}`
  tab.store(:local, "shots", "\{\"example\":{sheet},\"own\":{sheet},\"shows_example\":true}")
  tab.reload()
  expect tab.value("Deadline") == "2027-03-02T09:00" and tab.value("Frames") == ""
  tab.click("My shot")
  expect tab.value("Deadline") == "2027-02-01T09:00"
}

test "saved text that can't be read gives the example" {
  tab = open_tab("/")
  tab.store(:local, "shots", `{"own": 3}`)
  tab.reload()
  expect tab.is_visible("Most of the grain comes from the fog")
}

test "nothing is wider than a phone, with a plan or without one" {
  set_time_limit(120s)
  tab = open_tab("/")
  tab.resize(360, 740)
  wait(1s)
  inspect(tab, :glass)
  expect not tab.overflows_horizontally(css("html"))
  tab.click("My shot")
  tab.type("Fog time", "soon")
  expect not tab.overflows_horizontally(css("html"))
}

test "the largest figures and a far deadline still give a plan" {
  tab = open_with(small_shot())
  for (field, text) in [
    ("Frames", "1000000"), ("Machines", "1"), ("Farm hours", "10000000"),
    ("Deadline", "9999-12-31T23:59"),
  ] {
    tab.type(field, text)
    tab.press("tab")
  }

  // A million frames of 3,230 s take a little over a hundred years.
  expect tab.texts(css(".samples")) == ["10", "640", "2,560"]
  expect figures(tab)[2..] == ["897,222.23", "of 10,000,000", "4:14 PM", "Jul 8, 2129"]

  // The settings are 3, 25 and 51, and a frame takes 3,254 s.
  expect tab.texts(css(".square-roots dd"))[1] == "903,888.89"
  tab.type("Fog time", "1000h")
  tab.type("Fog samples", "1")
  expect tab.has_text(css("#plan .obstacle"), "1,000,003,611.12 farm hours")
}

test "the largest figures still give a plan and a chart with the switch on, or say what caps need" {
  set_time_limit(120s)
  var sheet = Worksheet { ..small_shot(), left_out: [], moves_samples: true }
  sheet.deadline = sheet.start.map(it => it + 60_000_000h)
  for layer in sheet.layers() {
    sheet.grains[layer] = :severe
    sheet.typed[:samples(layer)] = "1"
    sheet.typed[:time(layer)] = "0.001"
  }

  sheet.grains[:direct] = :clean
  sheet.reaches[:direct] = :tenth
  sheet.typed[:samples(:direct)] = "100000"
  sheet.typed[:time(:direct)] = "1000h"
  sheet.typed[:frames] = "1000000"
  sheet.typed[:hours] = "10000000"

  // A frame has 36,000 s, and the direct light's samples take 36 s each.
  tab = open_with(sheet)
  expect tab.texts(css(".samples")) == ["999", "576", "576", "576", "576", "576"]
  expect tab.is_visible("What the diagnosis is worth")

  // The fog's cap takes 576,000 hours a frame, and the rest a little over 46 s.
  tab.type("Fog time", "1000h")
  tab.type("Fog cap", "Invisible (0.5%)")
  tab.type("Reserve", "90")
  expect tab.has_text(css("#plan .obstacle"), "would take 5,760,000,127,788.89 farm hours")
}

test "a shot with every layer left out says so" {
  tab = open_with(small_shot())
  for layer in small_shot().layers() {
    inspect(tab, layer)
    tab.click("In this shot")
  }

  expect tab.texts(css("#plan .obstacle li")) == ["Put at least one layer in the shot."]
  expect tab.is_visible("Every layer is left out.")
}

test "random clicks and typing never break the page" {
  set_time_limit(300s)
  open_tab("/").run_random_steps(60)
}
