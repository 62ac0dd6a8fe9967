import ./test_helpers/player { Player }
import ./test_helpers/screen { Line, brightens, glyphs, shade_of }

test "the key to the colors runs from low to high, and from cool to hot" {
  var player = Player.running()
  expect player.press("").contains("low ██████ high  cool ██████ hot")
  swatches = glyphs(player.frame())[Line.survey.row]
    .filter(glyph => glyph.char == '█')
    .map(glyph => shade_of(glyph.style.color))
  expect brightens(swatches[..6]) and swatches[..6].all(shade => shade.green >= shade.red)
  expect brightens(swatches[6..]) and swatches[6..].all(shade => shade.is_fiery())
}
