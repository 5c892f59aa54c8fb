// The shot that a first visit opens with: ten seconds of a hall at sunset.
import ./layers { Grain, Layer, Reach }
import ./specks { Amount, Sighting }
import ./worksheet { Worksheet }

// How a layer of the example's test frame really looks, whatever the visitor makes of it.
pub data Render {
  grain: Grain,
  reach: Reach,
  specks: Amount = :no_specks,
  samples: Int,
  time: Text,
}

pub fn render(layer: Layer) -> Render {
  match layer {
    :direct => Render { grain: :clean, reach: :quarter, samples: 16, time: "1:35" }
    :bounce => Render { grain: :mild, reach: :all_over, samples: 16, time: "1:12" }
    :reflections => Render { grain: :medium, reach: :half, samples: 8, time: "0:30" }
    :glass => Render { grain: :clean, reach: :tenth, specks: :many, samples: 8, time: "0:56" }
    :skin => Render { grain: :coarse, reach: :tenth, samples: 8, time: "0:20" }
    :fog => Render { grain: :heavy, reach: :all_over, samples: 4, time: "0:12" }
  }
}

pub fn sheet(deadline: Moment) -> Worksheet {
  var sheet = worksheet.blank()
  sheet.choose_deadline(deadline)
  for layer in Layer.all {
    seen = render(layer)
    sheet.grains[layer] = seen.grain
    sheet.reaches[layer] = seen.reach
    sheet.typed[:samples(layer)] = "{seen.samples}"
    sheet.typed[:time(layer)] = seen.time
    if seen.specks != :no_specks {
      sheet.sightings[layer] = Sighting { amount: seen.specks, motion: :moving }
    }
  }

  sheet.typed[:setup] = "0:45"
  sheet.typed[:frames] = "240"
  sheet.typed[:machines] = "12"
  sheet.typed[:hours] = "120"
  sheet
}
