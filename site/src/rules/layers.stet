// The kinds of light in a frame, and what an artist can say about the grain in each.

// `pass_name` is what renderers tend to call the layer.
pub table Layer | label: Str     | noun: Text         | pass_name: Str {
  direct        | "Direct light" | "the direct light" | "direct diffuse"
  bounce        | "Bounce light" | "the bounce light" | "indirect diffuse"
  reflections   | "Reflections"  | "the reflections"  | "specular or glossy"
  glass         | "Glass"        | "the glass"        | "transmission"
  skin          | "Skin and wax" | "the skin or wax"  | "subsurface"
  fog           | "Fog"          | "the fog"          | "volume"
}

// The swatches. A percent is the grain's standard deviation, as a share of white on the screen.
pub table Grain | label: Str | percent: Int {
  clean         | "Clean"    | 0
  trace         | "Trace"    | 1
  faint         | "Faint"    | 2
  mild          | "Mild"     | 3
  medium        | "Medium"   | 4
  coarse        | "Coarse"   | 6
  heavy         | "Heavy"    | 8
  severe        | "Severe"   | 12
}

// How much of the frame a layer lights. Grain on one wine glass matters less than grain everywhere.
pub table Reach | label: Str  | percent: Int {
  tenth         | "A tenth"   | 10
  quarter       | "A quarter" | 25
  half          | "Half"      | 50
  all_over      | "All"       | 100
}

// The most grain that an artist will accept in a layer. It's counted in halves of a percent, so
// that whether a count keeps it can be told exactly.
pub table Cap | label: Str         | halves: Int? {
  uncapped    | "None"             | none
  as_tested   | "As tested"        | none
  invisible   | "Invisible (0.5%)" | 1
  trace       | "Trace (1%)"       | 2
  faint       | "Faint (2%)"       | 4
  mild        | "Mild (3%)"        | 6
  medium      | "Medium (4%)"      | 8
  coarse      | "Coarse (6%)"      | 12
  heavy       | "Heavy (8%)"       | 16
  severe      | "Severe (12%)"     | 24
}
