import ../rules/example
import ../rules/specks { Amount, Motion, Sighting }

fn glass_specks(motion: Motion, fixes_fireflies: Bool) -> Amount {
  now = Moment.epoch()
  var sheet = example.sheet(now + 24h)
  sheet.sightings[:glass] = Sighting { amount: :many, motion }
  plan = Plan.of(sheet.shot(now) else panic("no gaps")) else panic("the example fits")
  after(sheet, plan, fixes_fireflies)[Int(Layer.glass)].specks
}

test "a plan's samples never hide specks, and a fix hides only fireflies" {
  expect glass_specks(:moving, false) == :many
  expect glass_specks(:moving, true) == :no_specks
  expect glass_specks(:still, true) == :many and glass_specks(:unknown, true) == :many
}

test "a layer that's left out has no flaws" {
  var sheet = example.sheet(Moment.epoch())
  sheet.set_has(:fog, false)
  expect before(sheet).map(it => it.grain) == [0.0, 3.0, 4.0, 0.0, 6.0, 0.0]
}
