import test_tabs { BrowserTab, css }
import ../helpers { figures, open_with, planned, small_shot }

with test_tabs

// Moves the slider along until it says that it's at these hours.
fn slide_to(tab: BrowserTab, hours: Str) {
  for position in 0..=21 {
    tab.type("Try another budget", "{position}")
    said = tab.attribute("Try another budget", "aria-valuetext") else ""
    if said.starts_with("{hours} farm hours") { return }
  }

  panic("the slider has no such stop")
}

fn copied_counts(tab: BrowserTab) -> List<Text> {
  tab.click("Copy the settings")
  (tab.copied() else "").lines().filter(line => line.starts_with("  ")).map(line => "{line.trim()}")
}

fn open_trial() -> BrowserTab {
  tab = open_with(small_shot())
  tab.type("Farm hours", "5.25")
  slide_to(tab, "12")
  tab
}

test "a trial of 12 hours is previewed, while the plan that's copied keeps to my 5.25" {
  tab = open_trial()
  expect figures(tab) == ["1.9%", "from 8.9%", "12", "of 12", "11:12 AM", "Mar 1, 2027"]
  expect tab.value("Farm hours") == "5.25" and planned(tab) == ["10", "53", "106"]
  expect copied_counts(tab)
    == ["Direct light: 10 (was 10)", "Bounce light: 53 (was 10)", "Fog: 106 (was 10)"]
  tab.reload()
  expect figures(tab)[0] == "3.0%"
}
