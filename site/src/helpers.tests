import json
import test_tabs { BrowserTab, css, open_blank_tab }
import ./desk { Saved }
import ./rules/layers { Grain, Layer }
import ./rules/worksheet { Worksheet }

pub const switch = "Move samples between layers"

// A test's clock starts just after this, which is 9:00 on March 1, 2027.
pub const nine = Moment.from_seconds(1_803_891_600)

// A shot that can be worked by hand. The test frame takes 50 s, of which 10 s is loading. Five farm
// hours give each of the 100 frames 180 s, and the clean layer keeps its 20 s. That leaves 150 s
// for samples of a second each, and the fog has twice the bounce light's grain, so they get 100
// and 50.
//
// The render starts at 10:00.
pub fn small_shot() -> Worksheet {
  start = nine + 1h
  var sheet = Worksheet { left_out: [:reflections, :glass, :skin], start, deadline: start + 2h }
  for (layer, grain, time) in [
    (Layer.direct, Grain.clean, "20"),
    (:bounce, :medium, "10"),
    (:fog, :heavy, "10"),
  ] {
    sheet.grains[layer] = grain
    sheet.typed[:samples(layer)] = "10"
    sheet.typed[:time(layer)] = time
  }

  sheet.typed[:setup] = "10"
  sheet.typed[:frames] = "100"
  sheet.typed[:machines] = "10"
  sheet.typed[:hours] = "5"
  sheet.typed[:reserve] = "0"
  sheet
}

// Every sample takes a second, and 21 farm hours leave 205 s of a frame for them. The best split is
// 5 to 20 to 16, which are the square roots of each layer's noise at one sample.
pub fn lopsided_shot(hours: Str = "21", moves_samples: Bool = false) -> Worksheet {
  var sheet = Worksheet { ..small_shot(), moves_samples }
  sheet.grains[:bounce] = :faint
  for (layer, count) in [(Layer.direct, "100"), (:bounce, "100"), (:fog, "4")] {
    sheet.typed[:samples(layer)] = count
    sheet.typed[:time(layer)] = count
  }

  sheet.typed[:setup] = "5"
  sheet.typed[:frames] = "360"
  sheet.typed[:machines] = "12"
  sheet.typed[:hours] = hours
  sheet
}

// Each layer has its swatch, and its test's samples and seconds. Only the hours limit the plan.
pub fn shot_of(frames: Int, hours: Str, layers: [(Layer, Grain, Int, Int)]) -> Worksheet {
  var sheet = Worksheet { ..small_shot(), left_out: Layer.all }
  sheet.deadline = sheet.start.map(it => it + 60 * 24h)
  for (layer, grain, samples, seconds) in layers {
    sheet.set_has(layer, true)
    sheet.grains[layer] = grain
    sheet.typed[:samples(layer)] = "{samples}"
    sheet.typed[:time(layer)] = "{seconds}"
  }

  sheet.typed[:setup] = "0"
  sheet.typed[:frames] = "{frames}"
  sheet.typed[:machines] = "12"
  sheet.with_hours(hours)
}

pub fn open_with(
  sheet: Worksheet,
  zone: Str = "UTC",
  example: Worksheet = Worksheet {},
) -> BrowserTab {
  tab = open_blank_tab()
  tab.set_time_zone(zone)
  tab.store(:local, "shots", json.encode(Saved { example, own: sheet, shows_example: false }))

  tab.visit("/")
  tab
}

pub fn figures(tab: BrowserTab) -> List<Text> { tab.texts(css(".figures dd")) }
pub fn planned(tab: BrowserTab) -> List<Text> { tab.texts(css(".samples")) }
pub fn shares(tab: BrowserTab) -> List<Text> { tab.texts(css(".shares .amount")) }
pub fn note(tab: BrowserTab) -> Text { tab.texts(css("#plan .note")).join("") }
pub fn obstacle(tab: BrowserTab) -> Text { tab.texts(css("#plan .obstacle")).join("") }

// Presses the button, and returns what it copied.
pub fn copied(tab: BrowserTab, button: Str = "Copy the settings") -> Text {
  tab.click(button)
  tab.copied() else ""
}

// Moves the slider along until it says that it's at these hours.
pub fn slide_to(tab: BrowserTab, hours: Str) {
  for position in 0..=21 {
    tab.type("Try another budget", "{position}")
    said = tab.attribute("Try another budget", "aria-valuetext") else ""
    if said.starts_with("{hours} farm hours") { return }
  }

  panic("the slider has no such stop")
}

// The standard deviation of the green in a row of pixels, in percent of white. It goes by the steps
// between neighbors, so that a gradient doesn't count.
pub fn grain_in(tab: BrowserTab, target: Str, x: F64, y: F64) -> F64 {
  greens = List.filled_by(60, i => F64(tab.color_at(target, x + F64(i), y).g))
  (List.filled_by(59, i => (greens[i + 1] - greens[i]).powi(2)).sum() / 118.0).sqrt() / 2.55
}

pub fn inspect(tab: BrowserTab, layer: Layer) {
  tab.click(css(".layer-tab[data-layer={layer.name}]"))
}

// At twice life size, half of the steps between neighbors are zero.
pub fn magnified_grain_in(tab: BrowserTab, target: Str) -> F64 {
  [4.0, 12.0, 20.0, 28.0, 36.0].sum(y => grain_in(tab, target, 10.0, y)) / 5.0 * 2.0.sqrt()
}
