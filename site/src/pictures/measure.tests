// What holds of a whole reading. Each measure has its own tests beside it.
import ./helpers { Backdrop, brown, flat, flawed, painted, reading, verdict }
import ./picture { Color }
import ./simulate
import ./tracer

test "each swatch measures as itself, and its grain is never taken for specks" {
  for grain in Grain.all {
    for seed in 0..8 { expect verdict(flawed(grain, seed: u32(seed))) == (grain, 0) }
  }
}

test "specks are counted, and aren't taken for grain" {
  expect reading(flawed(:clean, :few, simulate.swatch_seed)) == Reading { grain: 0.0, specks: 2 }

  // Of this swatch's sixteen specks, four are in pairs that touch, and each pair is one spot.
  for grain in [Grain.clean, :faint, :medium] {
    expect verdict(flawed(grain, :many, simulate.swatch_seed)) == (grain, 14)
  }
}

test "a slanted edge and a bright line are neither grain nor specks" {
  var patch = flat(brown, size: 64)
  for y in 0..64 {
    for x in 0..y { patch.set(x, y, Color { red: 40, green: 40, blue: 40 }) }
    patch.set(50, y, Color { red: 255, green: 255, blue: 255 })
  }

  expect reading(patch) == Reading { grain: 0.0, specks: 0 }
}

test "a ramp and a diagonal edge are clean" {
  expect verdict(painted((x, _) => F64(60 + 2 * x))) == (:clean, 0)
  expect verdict(painted((x, y) => if x > y { 180.0 } else { 60.0 })) == (:clean, 0)
}

test "gradients and edges are clean, even when the edges are close together" {
  for backdrop in Backdrop.all { expect verdict(backdrop.picture()) == (:clean, 0) }
  for width in 9..32 {
    stripes = painted((x, y) => if (x + y) / width % 2 == 0 { 170.0 } else { 80.0 })
    expect verdict(stripes).0 == :clean
  }
}

test "a checkerboard of 8-pixel squares is clean, wherever its lines fall" {
  (right, down) = (each(0..8), each(0, 3, 4))
  for (dark, light) in [(100.0, 130.0), (60.0, 180.0)] {
    board =
      painted((x, y) => if ((x + right) / 8 + (y + down) / 8) % 2 == 0 { light } else { dark })
    expect verdict(board) == (:clean, 0)
  }
}

test "the shadows and shading of a traced frame are clean" {
  set_time_limit(120s)
  frame = tracer.trace_frame()
  for picture in [frame.layer(:direct), frame.whole] {
    for y in 32..picture.height by 32 {
      for x in 32..picture.width by 32 {
        found = measure(picture, Spot { x, y }, 64)
        expect nearest_swatch(found.grain else continue) == :clean and found.specks == 0
      }
    }
  }
}
