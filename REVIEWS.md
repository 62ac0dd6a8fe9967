# Reviews

## 2027-01-06, at 8e28025

I found no bug.

**What I tried**
- 300 whole games of random orders, at both speeds, with about 1,000 levelings. At 1,872 moments I played a copy on, and the forecast's tiles, times, homes, hoses, sites and verdict all came true. No text was cut short at 80 by 24, and nothing panicked at random sizes from 1 by 1 to 130 by 40.
- All 100,000 coasts that the program picks from. Each has 36 homes, docks in the water, vents on free land and an open channel.
- Coasts 0 to 99. A search found three fixed pumps that hold each of them. With no orders, "Closing in" always came at least 12 seconds before the channel first closed.
- The built game in a terminal: repeated orders, resizing, the dialogs, a loss and then a new coast on the largest seed, bad seeds, no terminal, and Ctrl-C. With a key held down, the clock kept time at sizes up to 320 by 90. It fell behind at 400 by 110.

I read the screens as text and color codes, and didn't judge how the colors look.

**For the owner to decide**

A tile is (column, row), counting from 0.

1. Should a film of rock make a barrier permanent? On coast 1, press `b` twice at (23, 11) at 0 seconds. At 90.0 it reads "Height 8.9 m, new rock 0.0 m", and `x` says "There's no hose or order there." Just 32 mm of lava has hardened on the 6 m barrier. The ticket would level it to 2.8 m, but the spec says that rock stays. This is the open question in NOTES.md. It falls on barriers that have met a surge, which are the ones that the ticket wants to take down, and the refusal doesn't give the reason.
2. Should a barrier site hide a nozzle on the same tile? On coast 1, with the forecast shown, press `h` and then `b` at (20, 9) at 0 seconds. The tile shows `▚1` on black, just like a site that will be overrun, yet the barrier gets built. The black is a true warning about the hose, but its nozzle can't be seen until the bulldozer is done.
