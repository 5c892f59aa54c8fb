// Adds grain and specks to clean pictures, for the swatches and the preview.
import ../rules/specks { Amount }
import ./picture { Color, Picture, levels_per_percent }
import ./tracer { Frame }

// Where a layer is dimmer than this, its grain fades with it.
const fully_lit_luma = 48.0

const speck_color = Color { red: 255, green: 252, blue: 240 }

// With this seed, a swatch of the loupe's size has a typical number of specks.
pub const swatch_seed: u32 = 30

// `grain` is in percent of white.
pub data Flaws { grain: F64 = 0.0, specks: Amount = :no_specks }

// A swatch has the same grain all over. Each seed gives another pattern.
pub fn swatch(clean: Picture, flaws: Flaws, seed: u32) -> Picture {
  var flawed = clean
  for y in 0..clean.height {
    for x in 0..clean.width {
      flawed.set(x, y, spoiled(clean.at(x, y), x, y, seed, flaws.grain, speck_chance(flaws.specks)))
    }
  }

  flawed
}

// One layer, as a renderer would give it.
pub fn layer(clean: Picture, flaws: Flaws, seed: u32) -> Picture {
  var flawed = clean
  for y in 0..clean.height {
    for x in 0..clean.width {
      color = clean.at(x, y)
      lit = presence(color)
      flawed.set(
        x,
        y,
        spoiled(color, x, y, seed, lit * flaws.grain, lit * speck_chance(flaws.specks)),
      )
    }
  }

  flawed
}

// The whole frame, with each layer's flaws wherever that layer is lit. `flaws` has an item for
// each.
pub fn whole(frame: Frame, flaws: [Flaws]) -> Picture {
  var flawed = frame.whole
  for y in 0..flawed.height {
    for x in 0..flawed.width {
      var variance = 0.0, chance = 0.0
      for i, its in flaws {
        lit = presence(frame.layers[i].at(x, y))
        variance += lit * lit * its.grain * its.grain
        chance += lit * speck_chance(its.specks)
      }

      flawed.set(x, y, spoiled(frame.whole.at(x, y), x, y, 0, variance.sqrt(), chance))
    }
  }

  flawed
}

fn presence(color: Color) -> F64 { min(color.luma() / fully_lit_luma, 1.0) }

table speck_chance(amount: Amount) -> F64 {
  :no_specks => 0.0
  :few       => 0.0015
  :many      => 0.014
}

// A speck is two pixels wide, as a renderer's pixel filter would leave it.
fn spoiled(color: Color, x: Int, y: Int, seed: u32, grain: F64, speck_chance: F64) -> Color {
  if F64(hash(x / 2, y / 2, ~seed)) < speck_chance * F64(u32.max_value()) { return speck_color }

  // The grain takes on some of the light's color, and changes its luma by exactly this much.
  change = levels_per_percent * grain * bell_curve(hash(x, y, seed))
  gain = change / (color.luma() + 128.0)
  Color.nearest(
    F64(color.red) + gain * (F64(color.red) + 128.0),
    F64(color.green) + gain * (F64(color.green) + 128.0),
    F64(color.blue) + gain * (F64(color.blue) + 128.0),
  )
}

// The sum of four bytes is close to a normal distribution. This one's standard deviation is 1.
fn bell_curve(bits: u32) -> F64 {
  sum = (bits & 255) + ((bits >> 8) & 255) + ((bits >> 16) & 255) + (bits >> 24)
  (F64(sum) - 510.0) / 147.8
}

fn hash(x: Int, y: Int, seed: u32) -> u32 {
  var bits = (u32.wrap(x) *% 0x9e3779b1) +% (u32.wrap(y) *% 0x85ebca77) +% (seed *% 0xc2b2ae3d)
  bits = (bits ^ (bits >> 16)) *% 0x7feb352d
  bits = (bits ^ (bits >> 15)) *% 0x846ca68b
  bits ^ (bits >> 16)
}
