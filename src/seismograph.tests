import ./test_helpers/player { Player }
import ./test_helpers/screen { Line }

test "the seismograph is flat at first, wild in the tremors, steady in a surge and faint in a lull" {
  var player = Player.paused(1)
  for (tick, bars) in [
    (0, "▁▁▁▁▁▁▁▁▁▁"),
    (49, "▇▃▄▄▃▅▇▃▄▅"),
    (100, "▁▃▃▁▃▄▂▂▃▄"),
    (390, "▁▁▁▁▁▂▁▂▂▁"),
  ] {
    expect Line.headline.of(player.play_to(tick)).contains(" {bars} ")
  }
}
