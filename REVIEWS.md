# Reviews

## 2027-01-06, at 8e28025

I found no bug.

**What I tried**
- 300 whole games of random orders, at both speeds, with about 1,000 levelings. At 1,872 moments I played a copy on, and the forecast's tiles, times, homes, hoses, sites and verdict all came true. No text was cut short at 80 by 24, and nothing panicked at random sizes from 1 by 1 to 130 by 40.
- All 100,000 coasts that the program picks from. Each has 36 homes, docks in the water, vents on free land and an open channel.
- Coasts 0 to 99. A search found three fixed pumps that hold each of them. With no orders, "Closing in" always came at least 12 seconds before the channel first closed.
- The built game in a terminal: repeated orders, resizing, the dialogs, a loss and then a new coast on the largest seed, bad seeds, no terminal, and Ctrl-C. With a key held down, the clock kept time at sizes up to 320 by 90. It fell behind at 400 by 110.

I read the screens as text and color codes, and didn't judge how the colors look.

**For the owner to decide**

A tile is (column, row), counting from 0.

1. Should a film of rock make a barrier permanent? On coast 1, press `b` twice at (23, 11) at 0 seconds. At 90.0 it reads "Height 8.9 m, new rock 0.0 m", and `x` says "There's no hose or order there." Just 32 mm of lava has hardened on the 6 m barrier. The ticket would level it to 2.8 m, but the spec says that rock stays. This is the open question in NOTES.md. It falls on barriers that have met a surge, which are the ones that the ticket wants to take down, and the refusal doesn't give the reason.
2. Should a barrier site hide a nozzle on the same tile? On coast 1, with the forecast shown, press `h` and then `b` at (20, 9) at 0 seconds. The tile shows `▚1` on black, just like a site that will be overrun, yet the barrier gets built. The black is a true warning about the hose, but its nozzle can't be seen until the bulldozer is done.

## 2027-01-07, at 3d2803b

I found one bug. The last review read the screens as text, so this one looked at them as pictures.

**Bug: in a window larger than 80 by 24, a sealed channel can be drawn as open water**

- **Input:** In a true-color terminal of 160 by 44, run `tmp/main --seed 13`. Press Enter, `f` and space, and give no orders. The harbor is lost at 91.5 seconds. Press Esc to see the map.
- **Right answer:** The map shows the channel shut. SPEC.md says that the harbor is lost only when no open water connects the docks to the sea, and NOTES.md that a diagonal line is a full wall. Here the new rock at (18, 16) meets the cliff at (19, 17) corner to corner, and at 80 by 24 they're drawn touching.
- **What it did:** The rock stops short of the cliff, and unbroken blue water runs between them, from the docks to the sea. Yet the top line says "Channel SEALED", and the verdict "No open water leads from the docks to the sea." To the player, the game has taken a harbor that's still open.
- **How often:** With no orders, 17 of the 99 lost harbors on coasts 0 to 99 end like this, such as 13, 14, 16, 19 and 22. With README.md's three fixed pumps, 4 of 58 do. The counts were the same at seven sizes from 100 by 30 to 240 by 64, and 0 at 80 by 24.

**What I tried**
- The last map of those 200 games at eight sizes, following the blue from the docks and comparing that with the verdict. No held harbor looked shut.
- Pictures of the built game with barriers, spray and the forecast, in true color and 256 colors. Both were readable. Also with 16 colors and with none, and the text in windows down to 50 by 16.
- Keys typed before the first frame, a burst of keys through two dialogs, a paste, stopping the process for 5 seconds, and closing the terminal. No order got past a dialog, the clock didn't jump, and the program ended with its terminal.
- A retry with the same orders, which ended on the same screen.
- Speed. With 1,068 orders waiting, a cursor key took 6 ms. In the last surge's tremors, an order took 17 ms at 80 by 24, and 29 ms at 240 by 64. At that size, holding `p` down for 8 seconds of the surge left the keys about 6 seconds behind.

**For the owner to decide**

The last review's two questions still stand.

1. Should the news of a freed pump stay up for a while? On coast 62, press `h` and `p` at (18, 11), (15, 11) and (21, 11) at 0 seconds. At 108.5, "A hose is lost. Its pump is free." shows for 0.2 seconds, until "Lava has taken a home." replaces it. At the fast speed it never shows. NOTES.md puts a freed pump first only within one tick.
2. Should the game warn of a terminal with too few colors? README.md asks for 256, but the game starts without a word on fewer. With `NO_COLOR=1`, land, sea and lava are all the same stripes. With `TERM=xterm` and no `COLORTERM`, the hottest lava is the same yellow as the hillside.
