// The kinds of light in a frame, and what an artist can say about the grain in each.

pub table Layer | label: Str     | pass_name: Str       | hint: Str {
  direct        | "Direct light" | "direct diffuse"     | "Look along the soft edges of shadows."
  bounce        | "Bounce light" | "indirect diffuse"   | "Look at walls and corners that no lamp reaches."
  reflections   | "Reflections"  | "specular or glossy" | "Look at blurred reflections, such as those in a floor."
  glass         | "Glass"        | "transmission"       | "Look through the thickest part of the glass."
  skin          | "Skin and wax" | "subsurface"         | "Look where light glows through an edge."
  fog           | "Fog"          | "volume"             | "Look inside the shafts of light."
}

// The swatches. A percent is the grain's standard deviation, as a share of white on the screen.
pub table Grain | label: Str | percent: Int {
  clean         | "Clean"    | 0
  trace         | "Trace"    | 1
  faint         | "Faint"    | 2
  light         | "Light"    | 3
  plain         | "Plain"    | 4
  coarse        | "Coarse"   | 6
  heavy         | "Heavy"    | 8
  severe        | "Severe"   | 12
}

// How much of the frame a layer lights. Grain on one wine glass matters less than grain everywhere.
pub table Reach | label: Str  | percent: Int {
  tenth         | "A tenth"   | 10
  quarter       | "A quarter" | 25
  half          | "Half"      | 50
  all_over      | "All"       | 100
}
