// Diagnoses isolated bright specks. They aren't grain: a speck is one sample that's thousands of
// times too bright, and averaging it away would cost far more than any farm has. So nothing here
// feeds the plan, and each diagnosis has a remedy of its own.
import ./layers { Layer }

pub table Amount | label: Str {
  no_specks      | "None"
  few            | "A few"
  many           | "Many"
}

// What the specks do when the frame is rendered again with another random seed.
pub table Motion | label: Str {
  moving         | "They move"
  still          | "They stay put"
  unknown        | "I haven't tried"
}

pub data Sighting { amount: Amount = :no_specks, motion: Motion = :unknown }

pub table Diagnosis   | title: Str {
  stray_fireflies     | "A few fireflies"
  firefly_swarm       | "A swarm of fireflies"
  in_the_scene        | "Specks that are part of the scene"
  needs_second_render | "Specks that need a second look"
}

pub fn diagnose(sighting: Sighting) -> Diagnosis? {
  claim (result is none) == (sighting.amount == :no_specks)

  // A clamp would dim real highlights, so it's only for specks that were seen to be random.
  claim if result is some(found) { found.is_fireflies() == (sighting.motion == :moving) }

  match (sighting.amount, sighting.motion) {
    (:no_specks, _) => none
    (_, :unknown) => :needs_second_render
    (_, :still) => :in_the_scene
    (:few, :moving) => :stray_fireflies
    (:many, :moving) => :firefly_swarm
  }
}

pub fn Diagnosis.is_fireflies(self) -> Bool { self is :stray_fireflies | :firefly_swarm }

pub fn Diagnosis.remedy(self, layer: Layer) -> Text {
  match self {
    :stray_fireflies =>
      "Clamp this layer's samples at about 10, and check that its highlights haven't dimmed."
    :firefly_swarm => "{likely_source(layer)} Then clamp what's left at about 10."
    :in_the_scene => "Sampling didn't make these. Look for a hot pixel in a texture or the sky map, a pinhole in a mesh, or a real glint."
    :needs_second_render => "Render this layer again with another seed. Specks that move are fireflies, and those that stay are in the scene."
  }
}

table likely_source(layer: Layer) -> Str {
  :direct      => "Look for a tiny, very bright lamp, or a sun that's painted into the sky map, and make it a larger light."
  :bounce      => "Look for a lamp that's almost touching a wall, or a caustic from something shiny, and move or soften it."
  :reflections => "A small lamp is being caught between shiny surfaces. Roughen them a little, or turn off reflective caustics."
  :glass       => "The glass is focusing a lamp. Turn off refractive caustics, or blur them with the glossy filter."
  :skin        => "Look for a lamp that's inside or touching the surface, or for meshes that overlap, and part them."
  :fog         => "Look for a small lamp inside the fog, and give it a larger radius."
}

test "only specks that move are fireflies" {
  expect diagnose(Sighting { amount: :few, motion: :moving }) == :stray_fireflies
  expect diagnose(Sighting { amount: :many, motion: :moving }) == :firefly_swarm
  expect diagnose(Sighting { amount: :many, motion: :still }) == :in_the_scene
  expect diagnose(Sighting { amount: :few }) == :needs_second_render
  expect diagnose(Sighting { motion: :moving }) is none
}

test "the words say fireflies, and advise a clamp, just when the specks were seen to move" {
  motion = Motion.all[each(0..Motion.all.size)]
  found = diagnose(Sighting { amount: each(Amount.few, :many), motion }) else panic("it has specks")
  expect found.title.contains("fireflies") == (motion == :moving)
  for layer in Layer.all {
    expect found.remedy(layer).lower_ascii().contains("clamp") == (motion == :moving)
  }
}
