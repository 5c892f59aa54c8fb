// The gaps in a worksheet, as a short list of things to do.
import ../rules/worksheet { Gap }
import ../words

pub fn list(gaps: [Gap]) -> List<Text> {
  var unmatched = List<Text>(), untimed = List<Text>(), others = List<Text>()
  for gap in gaps {
    match gap {
      :any_layer => return ["Put at least one layer in the shot."]
      :swatch(layer) => unmatched.push(layer.noun)
      :entry(:samples(layer)) | :entry(:time(layer)) => if not untimed.has(layer.noun) {
        untimed.push(layer.noun)
      }
      :entry(field) => others.push("the {words.field_name(field).lower_ascii()}")
      :date(field) => others.push("the {field.label.lower_ascii()}")
    }
  }

  [
    ("Choose a swatch for", in_short(unmatched)),
    ("Give the test's samples and time for", in_short(untimed)),
    ("Give", others),
  ]
    .filter(((_, items)) => not items.is_empty())
    .map(((verb, items)) => "{verb} {words.series(items)}.")
}

fn in_short(layers: [Text]) -> List<Text> {
  if layers.size > 3 { ["{layers.size} layers"] } else { layers }
}
