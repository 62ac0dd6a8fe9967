// The trace on the top line.
import ./game { Game }
import ./noise { speckle }

// The last couple of seconds of shaking, which builds up as a surge gets nearer.
pub fn reading(game: Game) -> Text {
  bars = "▁▂▃▄▅▆▇█".char_list()
  var trace_line = ""
  for age in reverse 0..10 {
    tick = max(game.tick / 2 - age, 0) * 2
    strength = match game.eruption.phase(tick) {
      :lull | :spent => 1.3
      :tremors(surge) => 8.0 - 0.04 * F64(surge.start - tick)
      :erupting(_) => 4.0
    }

    trace_line.push_char(bars[(strength * speckle(tick, 0, 0)).to_int_clamped(0, bars.size - 1)])
  }

  trace_line
}
