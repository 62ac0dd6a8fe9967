// Thicknesses are in millimeters, and 50 is the least that rounds to 0.1 m.
test "no water, lava or rock is said to measure nothing, though a height may" {
  thickness = each(1..150)
  (rounded, layer) = if thickness < 50 { ("0.0 m", "<0.1 m") } else { ("0.1 m", "0.1 m") }
  expect describe(Cell { bedrock: -thickness }) == "Water {layer} deep"
  expect describe(Cell { bedrock: -meter - thickness, lava: meter })
    == "Water {layer} deep, over lava"
  expect describe(Cell { bedrock: 0, lava: thickness }) == "Height {rounded}, lava {layer} at 800°C"
  expect describe(Cell { bedrock: 0, rock: thickness }) == "Height {rounded}, new rock {layer}"
  expect describe(Cell { bedrock: thickness }) == "Height {rounded}"
}
