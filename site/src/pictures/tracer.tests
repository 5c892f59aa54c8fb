fn lit_layers(x: F64, y: F64) -> List<Layer> {
  lights = lights_in_pixel(x, y)
  Layer.all.filter(layer => lights[Int(layer)].length() > 0.0)
}

test "each surface sends its light to its own layers" {
  expect lit_layers(20.0, 20.0) == [:bounce, :fog]
  expect lit_layers(180.0, 300.0) == [:reflections, :fog]
  expect lit_layers(405.0, 340.0) == [:reflections, :glass, :fog]
  expect lit_layers(640.0, 320.0) == [:reflections, :skin, :fog]
}
