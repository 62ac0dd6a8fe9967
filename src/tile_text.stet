// Puts a tile's ground, water and lava into words.
import ./cell { Cell, Heat, max_heat, meter }
import ./palette

fn meters(height: Int) -> Text { "{(F64(height) / F64(meter)).to_fixed(1)} m" }

// Even a film of water, lava or rock changes what can be done on a tile, so none reads as nothing.
fn thickness(amount: Int) -> Text {
  if amount < meter / 20 { "<0.1 m" } else { meters(amount) }
}

// Basalt erupts at about 1,150°C, and is solid by 800°C.
fn celsius(heat: Heat) -> Int { 800 + 350 * heat / max_heat }

pub fn describe(cell: Cell) -> Text {
  (height, depth) = (meters(cell.surface()), thickness(-cell.surface()))
  match palette.material_of(cell) {
    :water if cell.lava > 0 => "Water {depth} deep, over lava"
    :water => "Water {depth} deep"
    :lava => "Height {height}, lava {thickness(cell.lava)} at {celsius(cell.heat)}°C"
    :rock => "Height {height}, new rock {thickness(cell.rock)}"
    :barrier => "Height {height}, barrier {meters(cell.barrier)}"
    :soil => "Height {height}"
  }
}

test describe {
  Cell { bedrock: -4200 }                            => "Water 4.2 m deep"
  Cell { bedrock: -4200, lava: 200 }                 => "Water 4.0 m deep, over lava"
  Cell { bedrock: 1000, lava: 2500, heat: max_heat } => "Height 3.5 m, lava 2.5 m at 1150°C"
  Cell { bedrock: -1000, rock: 2500 }                => "Height 1.5 m, new rock 2.5 m"
  Cell { bedrock: 1000, earth: 3000, barrier: 3000 } => "Height 4.0 m, barrier 3.0 m"
}
