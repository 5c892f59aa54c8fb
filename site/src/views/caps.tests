// Moving samples between layers, and the caps that limit it.
import test_tabs { BrowserTab, css, open_blank_tab }
import ../helpers {
  copied, figures, inspect, lopsided_shot, note, obstacle, open_with, planned, slide_to, switch,
}
import ../rules/example

with test_tabs

fn suggestion(tab: BrowserTab) -> Text { tab.texts(css("#plan .suggestion span")).join("") }
fn is_warned(tab: BrowserTab) -> Bool { tab.count(css("#plan .note.warning")) == 1 }

fn has_no_plan(tab: BrowserTab) -> Bool {
  planned(tab).is_empty() and not tab.is_visible("Copy the settings")
}

fn counts_and_grain(tab: BrowserTab) -> List<Text> { planned(tab) + figures(tab)[..1] }

fn open_switched_on() -> BrowserTab {
  tab = open_with(lopsided_shot())
  tab.click(switch)
  tab
}

test "the switch is suggested, and turning it on moves the clean layer's time to the fog" {
  tab = open_with(lopsided_shot(), example: example.sheet(Moment.from_seconds(1_804_000_000)))
  expect counts_and_grain(tab) == ["100", "100", "5", "7.4%"] and not tab.is_visible("Fog cap")
  expect tab.texts(css(".suggestion span"))
    == List.filled(2, "Moving samples between layers would leave 2.8% grain.")
  tab.click(switch)
  for _ in 0..2 {
    expect counts_and_grain(tab) == ["25", "100", "80", "2.8%"] and figures(tab)[4] == "11:45 AM"
    expect note(tab)
      == "The farm hours are the limit, so a later deadline wouldn't help. With the switch off, the frame's grain would be 7.4%. Samples are lowered in the direct light (0.9% grain)."
    expect suggestion(tab) == "" and not is_warned(tab) and tab.is_checked(switch)
    expect copied(tab)
      .contains("(was 4)\nSamples are lowered in the direct light (0.9% grain).\n360")
    tab.reload()
  }

  tab.click("Example shot")
  expect not tab.is_checked(switch)
}

test "samples are moved even where the test's settings don't fit" {
  tab = open_with(lopsided_shot("16.9"))
  expect counts_and_grain(tab) == ["60", "100", "4", "8.3%"]
  tab.click(switch)
  expect counts_and_grain(tab) == ["20", "80", "64", "3.2%"] and not is_warned(tab)
  expect note(tab)
    == "The test's own settings don't fit, and would take 20.9 farm hours. With the switch off, the frame's grain would be 8.3%. Samples are lowered in the direct light (1.0% grain) and the bounce light (2.2% grain)."
}

test "a cap holds a layer up, is copied, and is remembered while the switch is off" {
  tab = open_switched_on()
  tab.type("Direct light cap", "Invisible (0.5%)")
  expect counts_and_grain(tab) == ["50", "86", "69", "2.9%"]
  tab.type("Direct light cap", "As tested")
  tab.type("Farm hours", "21.3")
  expect counts_and_grain(tab) == ["100", "60", "48", "3.5%"]
  expect copied(tab) == """
    Samples per pixel
      Direct light: 100 (was 100)
      Bounce light: 60 (was 100)
      Fog: 48 (was 4)
    Samples are lowered in the bounce light (2.6% grain).
    Direct light cap: As tested.
    360 frames at 3 min 33 s each, on 12 machines: 21.3 farm hours.
    Expected to finish Mar 1, 2027, 11:47 AM.
    """
  tab.click(switch)
  expect counts_and_grain(tab) == ["100", "100", "8", "6.0%"] and not copied(tab).contains("cap")
  expect suggestion(tab) == "Moving samples between layers would leave 3.5% grain."
}

test "a cap that doesn't fit asks for just enough, and then comes before the frame's grain" {
  tab = open_switched_on()
  tab.type("Fog cap", "Trace (1%)")
  expect has_no_plan(tab)
    and obstacle(tab)
      == "The cap on the fog doesn't fit. That would take 26.3 farm hours and a deadline 2 h 12 min after the start."
  tab.type("Farm hours", "26.3")
  tab.type("Deadline", "2027-03-01T12:12")
  expect counts_and_grain(tab) == ["1", "1", "256", "20.6%"] and is_warned(tab)
  expect note(tab)
    .contains("Your caps make the frame's grain worse than the 2.9% with the switch off.")
  tab.type("Farm hours", "26.29")
  expect has_no_plan(tab)
}

test "a trial goes by the caps, while my own hours still have no plan" {
  tab = open_switched_on()
  tab.type("Deadline", "2027-03-01T18:00")
  tab.type("Fog cap", "Trace (1%)")
  slide_to(tab, "30")
  expect figures(tab)[0] == "4.1%" and figures(tab)[4] == "12:30 PM" and has_no_plan(tab)
  expect tab.has_text(css(".verdict .note"), "worse than the 2.6% with the switch off")
  tab.click("Make these my hours")
  expect planned(tab) == ["8", "31", "256"]
}

test "the switch and a cap each end a trial" {
  tab = open_switched_on()
  slide_to(tab, "30")
  expect tab.count(css(".trial")) == 1
  if each(false, true) { tab.click(switch) } else { tab.type("Fog cap", "Severe (12%)") }
  expect tab.count(css(".trial")) == 0
}

test "with hours to spare, the switch changes no count, and the same hours are offered back" {
  tab = open_with(lopsided_shot("300"))
  tab.type("Deadline", "2027-03-03T10:00")
  for _ in 0..2 {
    expect planned(tab) == ["100", "1,600", "1,024"] and suggestion(tab) == ""
    expect note(tab).contains("27.1 hours are yours to give back.")
    expect not note(tab).contains("lowered") and not copied(tab).contains("lowered")
    tab.click(switch)
  }
}

test "a cap that needs too many samples gives no plan, but only while its layer is in the shot" {
  tab = open_switched_on()
  tab.type("Fog samples", "1000")
  tab.type("Fog cap", "Invisible (0.5%)")
  expect has_no_plan(tab) and obstacle(tab) == "The cap on the fog needs over 100,000 samples."
  inspect(tab, :fog)
  tab.click("In this shot")
  expect counts_and_grain(tab) == ["41", "164", "1.7%"]
  expect not tab.is_visible("Fog cap") and not copied(tab).contains("cap")
  tab.click("In this shot")
  expect tab.value("Fog cap") == "invisible" and has_no_plan(tab)
}

test "Start over clears the switch and the caps, and Undo brings them back" {
  tab = open_switched_on()
  tab.type("Direct light cap", "Invisible (0.5%)")
  tab.click("Start over")
  expect not tab.is_checked(switch)
  if each(false, true) {
    tab.click(switch)
    expect tab.count(css(".caps select")) == 6 and tab.value("Direct light cap") == "uncapped"
  }

  tab.click("Undo")
  expect planned(tab) == ["50", "86", "69"] and tab.value("Direct light cap") == "invisible"
}

test "a shot that was saved before there was a switch opens with it off, and with no caps" {
  tab = open_with(lopsided_shot())
  saved = (tab.stored(:local, "shots") else "").replace(`,"moves_samples":false,"caps":[]`, "")
  expect not saved.contains("moves_samples") and not saved.contains("caps")
  tab.store(:local, "shots", saved)
  tab.reload()
  expect planned(tab) == ["100", "100", "5"] and not tab.is_checked(switch)
  tab.click(switch)
  expect ["Direct light", "Bounce light", "Fog"].all(it => tab.value("{it} cap") == "uncapped")
}

test "the switch and the caps work by keyboard" {
  set_time_limit(120s)
  tab = open_with(lopsided_shot())
  tab.press_in(switch, "space")
  tab.press("tab")
  expect tab.is_focused("Direct light cap")
  tab.press("down")
  tab.press("down")
  expect planned(tab) == ["50", "86", "69"]

  // The focus stays put while the plan goes and comes back.
  tab.press("tab")
  tab.press("tab")
  tab.press("end")
  for _ in 0..6 { tab.press("up") }
  expect has_no_plan(tab) and tab.is_focused("Fog cap")
  tab.press("home")
  expect planned(tab) == ["50", "86", "69"]
}

test "the switch and the caps fit a phone, and the suggestion leads to them" {
  set_time_limit(120s)
  tab = open_blank_tab()
  tab.add_touch_screen()
  tab.resize(360, 740)
  tab.visit("/")
  tab.type("Farm hours", "25")
  tab.tap(css(".verdict .suggestion a"))
  expect 0.0 <= tab.bounding_box(switch).y < 740.0
  tab.tap(switch)
  tab.type("Skin and wax cap", "Coarse (6%)")
  expect copied(tab).contains("Skin and wax cap: Coarse (6%).")
  expect not tab.overflows_horizontally(css("html"))
}
