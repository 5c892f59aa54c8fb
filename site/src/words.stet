// How figures and findings are put into words.
import locale
import ./rules/blame { Match }
import ./rules/fields { Field }
import ./rules/pass { hour_ms }

pub fn percent(grain: F64) -> Text { "{grain.to_fixed(1)}%" }

// A share that's tiny isn't rounded to nothing, and one that's nearly all isn't rounded to all.
pub fn share(percent: F64) -> Text {
  if 0.0 < percent < 1.0 { return "<1%" }
  if 99.0 < percent < 100.0 { ">99%" } else { "{percent.to_fixed(0)}%" }
}

// Farm time, in hours. It's rounded up, so that typing this many hours is always enough.
pub fn hours(ms: i128) -> Text {
  hundredths = Int((100 * ms + hour_ms - 1) / hour_ms)
  whole = (hundredths / 100).with_commas()
  if hundredths % 100 == 0 { return whole }
  if hundredths % 10 == 0 {
    "{whole}.{hundredths % 100 / 10}"
  } else {
    "{whole}.{(hundredths % 100).zero_pad(2)}"
  }
}

pub fn rough_hours(ms: Int) -> Text {
  if ms < 10 * hour_ms { hours(ms) } else { ((ms + hour_ms / 2) / hour_ms).with_commas() }
}

// A length of time, in its two largest units.
pub fn span(ms: i128) -> Text {
  if ms == 0 { return "no time" }
  if ms < 1000 { return "{ms} ms" }
  seconds = Int((ms + 500) / 1000)
  if seconds < 60 { return "{seconds} s" }
  if seconds < 3600 { return two_units(seconds, "min", "s") }
  two_units((seconds + 30) / 60, "h", "min")
}

fn two_units(count: Int, large: Str, small: Str) -> Text {
  whole = "{(count / 60).with_commas()} {large}"
  if count % 60 == 0 { whole } else { "{whole} {count % 60} {small}" }
}

// A time is rounded up to the minute, so that the frames are there when someone comes for them.
pub fn clock_time(moment: Moment) -> Text { locale.moment_time(moment.round_up(1m)) }
pub fn day(moment: Moment) -> Text { locale.moment_date(moment.round_up(1m)) }
pub fn day_and_time(moment: Moment) -> Text { "{day(moment)}, {clock_time(moment)}" }

pub fn series(items: [Text]) -> Text {
  last = items.last() else return ""
  if items.size == 1 { last } else { "{items[..items.size - 1].join(", ")} and {last}" }
}

// The answer to the page's question. `layer_count` includes the layers that aren't matched yet.
pub fn verdict(matches: [Match], layer_count: Size) -> Text {
  if matches.is_empty() { return "Match a layer to a swatch, and the search begins" }
  culprits = blame.culprits(matches)
  names = series(culprits.map(it => it.layer.noun))
  if matches.size < layer_count {
    return if culprits.is_empty() {
      "No grain so far"
    } else {
      "So far, the worst grain is in {names}"
    }
  }

  match culprits {
    [] => "Every layer is clean"
    [one] if blame.share(one, matches) == 100.0 => "All of the grain comes from {names}"
    [one] if blame.share(one, matches) > 50.0 => "Most of the grain comes from {names}"
    [_] => "The largest share of the grain comes from {names}"
    else => "The worst grain is shared by {names}"
  }
}

pub fn field_name(field: Field) -> Text {
  match field {
    :samples(layer) => "{layer.label} samples"
    :time(layer) => "{layer.label} time"
    :setup => "Loading time"
    :frames => "Frames"
    :machines => "Machines"
    :hours => "Farm hours"
    :reserve => "Reserve"
  }
}
