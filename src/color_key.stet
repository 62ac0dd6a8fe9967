// The key to the map's colors for height and heat.
import extra/tui { Run, Style }
import ./cell { max_heat, meter }
import ./palette

pub fn runs() -> List<Run> {
  heights = List.filled_by(6, step => swatch(palette.height_color(step * 5 * meter)))
  heats = List.filled_by(6, step => swatch(palette.heat_color(step * max_heat / 5)))
  [Run { text: "low " }]
    + heights
    + [Run { text: " high  cool " }]
    + heats
    + [Run { text: " hot " }]
}

fn swatch(color: palette.Rgb) -> Run { Run { text: "█", style: Style { color: color.color() } } }
