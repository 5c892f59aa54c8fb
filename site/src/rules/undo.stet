// Takes back a start over, which put `fresh` answers in place of those from `before`. `since` has
// the answers as they are now. Any that's no longer as in `fresh` stays, and the rest come back.
import ./layers { Layer }
import ./specks { Sighting }
import ./worksheet { Worksheet }

pub fn undone(since: Worksheet, before: Worksheet, fresh: Worksheet) -> Worksheet {
  // The specks' amount and what they do are two answers, and neither depends on the other.
  claim every layer, seen in since.sightings {
    is_undone(result.sighting(layer), seen, before.sighting(layer), fresh.sightings.get(layer))
  }

  var sheet = before
  keep_choices(edit sheet.grains, since.grains, fresh.grains)
  keep_choices(edit sheet.reaches, since.reaches, fresh.reaches)
  keep_choices(edit sheet.caps, since.caps, fresh.caps)
  keep_dates(edit sheet, since, fresh)
  if since.moves_samples != fresh.moves_samples { sheet.moves_samples = since.moves_samples }
  for layer in Layer.all {
    if since.has(layer) != fresh.has(layer) { sheet.set_has(layer, since.has(layer)) }
  }

  for field, text in since.typed {
    if fresh.text(field) != text { sheet.typed[field] = text }
  }

  sheet.sightings = undone_sightings(since.sightings, before.sightings, fresh.sightings)
  sheet
}

fn keep_choices<T: Equal + Copy + Owned>(
  edit kept: Map<Layer, T>,
  since: Map<Layer, T>,
  fresh: Map<Layer, T>,
) {
  for layer, choice in since {
    if fresh.get(layer) != choice { kept[layer] = choice }
  }
}

fn keep_dates(edit sheet: Worksheet, since: Worksheet, fresh: Worksheet) {
  if since.date(:start) != fresh.date(:start) { sheet.set_date(:start, since.date(:start)) }

  // Typing the deadline that the page chose is a change, since it then isn't renewed.
  if since.date(:deadline) != fresh.date(:deadline)
      or since.is_deadline_typed != fresh.is_deadline_typed {
    sheet.set_date(:deadline, since.date(:deadline))
    sheet.is_deadline_typed = since.is_deadline_typed
  }
}

type Sightings = Map<Layer, Sighting>

fn undone_sightings(since: Sightings, before: Sightings, fresh: Sightings) -> Sightings {
  claim every layer, seen in since {
    is_undone(result.get(layer), seen, before.get(layer), fresh.get(layer))
  }

  var kept = before
  for layer, seen in since {
    invariant every other, its in since {
      if _rest.has(other) {
        kept.get(other) == before.get(other)
      } else {
        is_undone(kept.get(other), its, before.get(other), fresh.get(other))
      }
    }

    // The amount is asked first, so a layer that had no sighting has had that chosen, even as None.
    cleared = fresh.get(layer)
    if cleared?.amount != seen.amount {
      kept.get_or_insert(layer, Sighting {}).amount = seen.amount
    }

    if (cleared else Sighting {}).motion != seen.motion {
      kept.get_or_insert(layer, Sighting {}).motion = seen.motion
    }
  }

  kept
}

spec fn is_undone(kept: Sighting?, since: Sighting, was: Sighting?, fresh: Sighting?) -> Bool {
  (after, before) = (kept else Sighting {}, was else Sighting {})
  after.amount == (if since.amount == fresh?.amount { before.amount } else { since.amount })
    and after.motion
      == (if since.motion == (fresh?.motion else :unknown) { before.motion } else { since.motion })
}
