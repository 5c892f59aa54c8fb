import ./rules/layers { Grain, Layer }
import ./rules/shown { tenths }

test "hours are rounded up" {
  expect hours(180 * hour_ms) == "180"
  expect hours(1200 * hour_ms + 1) == "1,200.01"
  expect hours(1234 * hour_ms / 100) == "12.34"
  expect rough_hours(3874 * hour_ms / 10) == "387"
  expect hours(hour_ms / 20) == "0.05"
  expect hours(hour_ms + hour_ms / 2) == "1.5"
}

// No layer can have 4,000% of grain, and no frame 10,000%.
test "grain is compared by the figure that's shown, even a hair from where that turns" {
  for hundredths in List.filled_by(3000, i => i) + List.filled_by(100_000, i => 10 * i + 5) {
    middle = F64(hundredths) / 100.0
    for grain in [middle * (1.0 - 1.2e-16), middle, middle * (1.0 + 2.3e-16)] {
      expect percent(grain) == "{tenths(grain) / 10}.{tenths(grain) % 10}%"
    }
  }
}

type FarmMs = Int where 1 <= it <= 10_000_000 * hour_ms

test "the hours that are shown are enough, with less than a hundredth over" (ms: FarmMs) {
  typed_ms = Field.hours.read(hours(ms).replace(",", "")) else panic("it's a budget")
  expect ms <= typed_ms < ms + 36_000
}

test "a span carries into the next unit" {
  expect [span(0), span(999), span(59_499), span(59_500)] == ["no time", "999 ms", "59 s", "1 min"]
  expect [span(95_000), span(3_599_600), span(7_170_000)] == ["1 min 35 s", "1 h", "2 h"]
  expect span(50 * hour_ms + 120_000) == "50 h 2 min"
}

test "a time that the page shows can be typed back in" {
  for ms in [250, 45_000, 95_000, 180_000, hour_ms, 2 * hour_ms + 300_000] {
    expect Field.setup.read(span(ms)) == ms
  }
}

test "a share at either end isn't rounded off" {
  expect [share(0.0), share(0.2), share(75.6), share(99.8), share(100.0)]
    == ["0%", "<1%", "76%", ">99%", "100%"]
}

fn verdict_on(grains: [Grain], layer_count: Size = 3) -> Text {
  matches =
    List.filled_by(grains.size, i => Match { layer: Layer.all[i], grain: grains[i], reach: :half })
  verdict(matches, layer_count)
}

test "the verdict says no more than the shares do" {
  expect verdict_on([:clean, :clean, :clean]) == "Every layer is clean"
  expect verdict_on([:clean, :trace, :clean]) == "All of the grain comes from the bounce light"
  expect verdict_on([:faint, :faint, :mild]) == "Most of the grain comes from the reflections"
  expect verdict_on([:medium, :mild, :mild])
    == "The largest share of the grain comes from the direct light"
  expect verdict_on([:medium, :medium, :mild])
    == "The worst grain is shared by the direct light and the bounce light"
  expect verdict_on([:clean, :trace]) == "So far, the worst grain is in the bounce light"
  expect verdict_on([:clean]) == "No grain so far"
}
