// The colors that show height and heat.
import extra/tui { Color }
import ./cell { Cell, Heat, max_heat, meter }

// Each part is from 0 to 255.
pub data Rgb { red: F64, green: F64, blue: F64 }

pub fn rgb(hex: Int) -> Rgb {
  Rgb { red: F64(hex >> 16), green: F64((hex >> 8) & 0xff), blue: F64(hex & 0xff) }
}

// Moves toward the other color, which it reaches when `share` is 1.
pub fn Rgb.mixed(self, other: Rgb, share: F64) -> Rgb {
  Rgb {
    red: @red + (other.red - @red) * share,
    green: @green + (other.green - @green) * share,
    blue: @blue + (other.blue - @blue) * share,
  }
}

pub fn Rgb.lit(self, light: F64) -> Rgb {
  Rgb { red: @red * light, green: @green * light, blue: @blue * light }
}

pub fn Rgb.color(self) -> Color { :rgb(channel(@red), channel(@green), channel(@blue)) }

fn channel(value: F64) -> u8 { u8(value.to_int_clamped(0, 255)) }

// Each scale lists the color at some values, in rising order. They're vivid enough that a terminal
// with 256 colors doesn't round the lowland to the gray of rock.
const sea_scale = [(-9 * meter, 0x061f6a), (-4 * meter, 0x0c52a4), (0, 0x2a8ad2)]

const land_scale = [
  (0, 0x146a18),
  (6 * meter, 0x468c24),
  (12 * meter, 0x849c4c),
  (18 * meter, 0xacb07c),
  (28 * meter, 0xd9d9d6),
]

const barrier_scale = [(3 * meter, 0x7a5230), (9 * meter, 0xc49a62)]
const rock_scale = [(0, 0x2a282e), (12 * meter, 0x4f4a57), (30 * meter, 0x8f8899)]

const heat_scale = [
  (0, 0x4a1414),
  (3000, 0x9c1a0e),
  (6000, 0xe8450c),
  (8500, 0xff9a1a),
  (max_heat, 0xffee8a),
]

fn on_scale(scale: [(Int, Int)], value: Int) -> Rgb {
  above = scale.find_where(stop => stop.0 > value) else return rgb(scale[scale.size - 1].1)
  if above == 0 { return rgb(scale[0].1) }
  (low, high) = (scale[above - 1], scale[above])
  rgb(low.1).mixed(rgb(high.1), F64(value - low.0) / F64(high.0 - low.0))
}

pub fn height_color(height: Int) -> Rgb {
  if height < 0 { on_scale(sea_scale, height) } else { on_scale(land_scale, height) }
}

pub fn heat_color(heat: Heat) -> Rgb { on_scale(heat_scale, heat) }

// What's on top of a tile.
pub type Material = water | lava | rock | barrier | soil

pub fn material_of(cell: Cell) -> Material {
  if cell.is_open_water() { return :water }
  if cell.lava > 0 { return :lava }
  if cell.barrier > 0 { :barrier } else if cell.rock > 0 { :rock } else { :soil }
}

pub fn color_of(cell: Cell) -> Rgb {
  match material_of(cell) {
    // Lava on the seabed glows through, but the tile still has to look like water.
    :water if cell.lava > 0 => height_color(cell.surface()).mixed(heat_color(cell.heat), 0.25)
    :water | :soil => height_color(cell.surface())
    :lava => heat_color(cell.heat)
    :barrier => on_scale(barrier_scale, cell.barrier)
    :rock => on_scale(rock_scale, cell.surface())
  }
}

test "higher ground and hotter lava are brighter" {
  step = each(0..10)
  expect height_color((step + 1) * 2 * meter).green > height_color(step * 2 * meter).green
  expect heat_color((step + 1) * 1000).green > heat_color(step * 1000).green
}

test material_of {
  Cell { bedrock: -1 }                               => :water
  Cell { bedrock: -9, lava: 8 }                      => :water
  Cell { bedrock: -9, lava: 9 }                      => :lava
  Cell { bedrock: -9, rock: 9 }                      => :rock
  Cell { bedrock: 0, rock: 5, lava: 1 }              => :lava
  Cell { bedrock: 0, earth: 5, barrier: 5, rock: 9 } => :barrier
  Cell { bedrock: 0, earth: 5, rock: 1 }             => :rock
  Cell { bedrock: 0 }                                => :soil
}
