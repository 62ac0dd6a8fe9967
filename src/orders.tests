// Giving orders and taking them back, as a player sees it. Times are in ticks, ten to the second.
import ./test_helpers/player { Player }
import ./test_helpers/screen { description, work }

test "barriers can be ordered in a pause, and are built once time runs" {
  var player = Player.running()
  expect player.press(" WAbsbbsbx").contains("To build 3")
  screen = player.wait(60)
  expect screen.contains("To build 3") and screen.contains("+2")

  _ = player.press("ww f")
  expect player.wait(15).contains("barrier 3.0 m")
}

test "every order can be given in a pause, and does what it would while time runs" {
  keys = "bDSwhpddhx"
  var paused = Player.running(), running = Player.running()
  expect paused.press(" {keys}").contains("Free pumps 2  Hose 20  To build 1")
  _ = running.press(keys)
  expect paused.app.is_paused and paused.app.game == running.app.game
}

test "a hose is laid to the cursor, and sprays when it has a pump" {
  var player = Player.running()
  expect player.press("p").contains("A pump needs a hose")
  screen = player.press("DSwh")
  expect screen.contains("[H○]") and screen.contains("Free pumps 3  Hose 20")
  expect not screen.contains("┃")
  expect player.press("p").contains("[P●]")
  expect player.wait(20).contains("┃") and player.app.game.hoses.spray().sum() == 21
  expect player.press("x").contains("Free pumps 3  Hose 24")
}

test "two hoses that lava has driven back along one line can each have a pump" {
  var player = Player.running()
  _ = player.press("ddshpsshp")
  _ = player.play_to(130)
  expect player.app.game.hoses.lines.map(hose => hose.path.size < 7) == [true, true]

  expect player.press("\tp\tp").contains("Free pumps 3")
  expect player.press("\tp\tp").contains("Free pumps 1")
  expect player.press("").count("P●") == 2
}

test "b and h say why they're refused" {
  var player = Player.paused(1)
  expect work(player.press_at(21, 9, "b")) == "0  There's a home there."
  expect work(player.press_at(22, 2, "b")) == "0  Nothing can plug a vent."
  expect work(player.press_at(10, 5, "hph")) == "0  A hose already ends there."
  _ = player.press_at(11, 5, "hp")
  expect player.press_at(12, 5, "hp").contains("Free pumps 0  Hose 0 ")
  expect work(player.press_at(13, 5, "h")) == "0  Not enough hose. Take one up with x."
}

test "x levels a barrier of 9 m in 6 seconds, and then it can be built again" {
  var player = Player.paused(1)
  expect description(player.press_at(10, 5, "bbb")) == "Height 13.5 m"
  expect description(player.play_to(180)) == "Height 22.5 m, barrier 9.0 m"
  expect work(player.press("x")) == "1"
  expect description(player.play_to(239)) == "Height 22.5 m, barrier 9.0 m"

  leveled = player.play_to(240)
  expect description(leveled) == "Height 13.5 m" and work(leveled) == "0"
  expect work(player.press("x")) == "0  There's no hose or order there."
  expect work(player.press("bbb")) == "3"
  expect work(player.press("b")) == "3  A barrier can't go any higher."
}

test "leveling waits its turn, and leaves the next barrier alone" {
  var player = Player.paused(1)
  _ = (player.press_at(10, 5, "b"), player.play_to(60), player.press_at(11, 5, "b"))
  expect work(player.press_at(10, 5, "x")) == "2"
  _ = player.play_to(120)
  expect description(player.press_at(11, 5, "")) == "Height 16.7 m, barrier 3.0 m"

  _ = player.press_at(10, 5, "")
  expect description(player.play_to(179)) == "Height 16.5 m, barrier 3.0 m"
  expect description(player.play_to(180)) == "Height 13.5 m"
  expect description(player.press_at(11, 5, "")) == "Height 16.7 m, barrier 3.0 m"
}

test "b is refused where a barrier is coming down, and x cancels that and loses the work" {
  var player = Player.paused(1)
  _ = (player.press_at(10, 5, "b"), player.play_to(60), player.press("x"), player.play_to(110))
  expect work(player.press("b")) == "1  That barrier is coming down."
  expect work(player.press("x")) == "0"
  expect description(player.play_to(200)) == "Height 16.5 m, barrier 3.0 m"

  _ = player.press("x")
  expect description(player.play_to(259)) == "Height 16.5 m, barrier 3.0 m"
  expect description(player.play_to(260)) == "Height 13.5 m"
}

test "x cancels an order, then takes up the hose, and then orders leveling, all in a pause" {
  var player = Player.paused(1)
  _ = (player.press_at(10, 5, "b"), player.play_to(60))
  expect player.press("hb").contains("Hose 16  To build 1")
  expect player.press("x").contains("Hose 16  To build 0")
  expect player.press("x").contains("Hose 24  To build 0")
  expect player.press("x").contains("Hose 24  To build 1")

  later = player.wait(70)
  expect description(later) == "Height 16.5 m, barrier 3.0 m" and work(later) == "1"
}

test "a leveling that lava reaches first is dropped, and can't be ordered again" {
  var player = Player.paused(1)
  _ = (player.press_at(22, 8, "vb"), player.play_to(120))
  expect description(player.press("x")).ends_with(", lava in 4s")
  expect work(player.play_to(155)) == "0  Lava has overrun a barrier site."
  _ = player.play_to(170)
  expect work(player.press("x")) == "0  No crew can work on molten lava."
}

test "a film of lava has a thickness, and once it has buried a barrier, x says so" {
  var player = Player.paused(1)
  _ = player.press_at(23, 11, "bb")
  expect description(player.play_to(829)) == "Height 8.8 m, lava <0.1 m at 817°C"
  expect work(player.press("x")) == "0  No crew can work on molten lava."

  expect description(player.play_to(900)) == "Height 8.9 m, new rock <0.1 m"
  expect work(player.press("x")) == "0  Lava has hardened over that barrier."
  expect work(player.press("b")) == "1"
}

test "x takes up a hose on a buried barrier, and only then says that it's buried" {
  var player = Player.paused(1)
  _ = (player.press_at(23, 11, "bb"), player.play_to(900))
  expect player.press("h").contains("Hose 20")
  taken_up = player.press("x")
  expect taken_up.contains("Hose 24") and work(taken_up) == "0"
  expect work(player.press("x")) == "0  Lava has hardened over that barrier."
}

test "x finds nothing on rock that has buried no barrier" {
  var player = Player.paused(1)
  _ = player.press_at(22, 8, "")
  expect description(player.play_to(900)) == "Height 12.7 m, new rock 5.9 m"
  expect work(player.press("x")) == "0  There's no hose or order there."
}
