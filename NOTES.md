# Notes

## Open questions about the spec
None.

## Rules that must always hold
1. Lava only runs downhill, and favors no direction. It piles up behind a barrier until it's higher than the barrier or finds a way around.
2. Lava never appears from nowhere or vanishes. All that erupts is still molten or has become rock.
3. Hardened rock stays where it is, and later lava has to get over it or around it.
4. Spraying lava never makes it hotter, and cooler lava never runs faster.
5. I lose the harbor only when no open water connects the docks to the sea, and I win only when some does.
6. I never have more pumps at work than the town owns, and I can put a free one on any hose. Water only comes through an unbroken hose from the shore.
7. Every game starts paused, at normal speed. Nothing moves until I start the clock, or while I've paused or a dialog is open. I can give orders in any pause.
8. A held harbor always outscores a lost one, and of two held harbors, the one with more homes scores more.
9. If I give no more orders, all that the forecast says comes true when it says, and it has left nothing out.
10. The forecast never gives away where a surge will come from before its tremors begin.
11. Looking changes nothing. The same orders at the same moments give the same game, whether the forecast is shown or not.
12. Leveling changes the ground of no tile but the one that I chose, and only when the bulldozer finishes it.
13. At every size, water tiles that share a side are drawn joined, and those that meet only at a corner are drawn apart. Shores are rounded, but a sign stands on its own tile's ground, and only the cursor's brackets hide water. So whenever the whole map is in sight, the water that's drawn joins the docks to the sea if, and only if, the channel is open.

## Other rules that a player would notice

### Lava and the harbor
- Lava, boats and hoses pass only between tiles that share a side, so a diagonal line is a full wall.
- Lava can't leave the map, and ponds against its edges.
- Any depth of lava burns a home or a hose. On the seabed, it leaves the water open until it reaches sea level.
- Tremors give 12 seconds of warning, or 5 for the first surge. The first and last surges come from the middle vent.

### Orders
- Barriers and nozzles need dry ground with no molten lava. A barrier can't go on a standing home or a vent. It can go on land that lava has made in the sea, where a home has burned, and on a barrier that lava has buried.
- Orders to raise or level a tile that lava reaches are dropped, with the same news.
- Leveling goes to the end of the bulldozer's queue, and counts as one in "To build". The barrier stands whole until it's done, and canceling loses the work so far. Until then, `b` there says "That barrier is coming down." Afterward, the tile can take 9 m again.
- A barrier on rock is leveled down to the rock, however thin that is. Where a buried barrier is all that `x` finds, it says "Lava has hardened over that barrier."
- `x` on molten lava says "No crew can work on molten lava." only where I've built a barrier and not leveled it. On other lava it says "There's no hose or order there."
- A hose may draw from any open water, even a pool that's cut off from the sea.
- One crew lays the hoses in turn, at two tiles a second. Moving a pump takes no time, and jets that overlap add up.
- Where hoses overlap, an order goes to the one that ends on the tile, and then to one that has a pump.
- Lava cuts a hose back to the last tile before it where no other hose ends, and the hose sprays on from there. It's lost if there's no such tile on land, or if its intake is buried. Lost hose and its pump go back to the store.

### The lines of text
- Until space first starts the clock, the line for news says "Give your orders, then press space.", except while it shows why an order was refused. In a pause, that reason stays until the next order.
- The news of a lost hose is "A hose is lost.", with "Its pump is free." only if it had one. With those words, it stays for 4 real seconds of running clock, at either speed. Other news in that time, or in the same tick, is dropped, but another freed pump starts the 4 seconds again. An order, even one that's refused, or the verdict ends it sooner.
- A thickness of rock or lava, or a depth of water, that would round to "0.0 m" reads "<0.1 m". A height can read "0.0 m".
- "Closing in 49s" gives the time until the channel next closes, even if it would open again. It's never in place of "Channel BLOCKED" or "Channel SEALED".

### The forecast
- Its times count from now, in the game's seconds, rounded up. A verdict that falls just as the first unannounced surge would start is within the forecast.
- A tile with molten lava on it has no mark and no time, even under water. Once that lava has hardened, the tile is marked if more will come.
- A nozzle stands on black if lava will cut any part of its hose, laid or not, or bury its intake. Once it's been cut back, it does so only if that will happen again.
- On a tile with both a nozzle and a site, the bulldozer isn't drawn. The letter stands on black only if the hose will be cut or lost, and the site's half only if the site will be overrun. A half that doesn't takes the color of any mark.

### The dialogs and the end of a game
- The briefing that opens the program ends "Press Enter to play coast N". Whenever `?` opened it, it ends "Press Enter to go back". On a terminal with fewer than 256 colors, "The map needs 256 colors. Check TERM, and unset NO_COLOR." is just above either.
- The key that closes a dialog does only that. Enter on the map does nothing during a game.
- The verdict counts "Homes saved" if the harbor is held, and "Homes standing" if it's lost.
- Once a game is over, the top line says "Harbor held. Score N" or "Harbor lost. Score 0" in place of the news of the eruption, and no vent shows a warning. The lava, any sparks and the seismograph stay as they were at the end. There's no forecast, `v`, space and `f` do nothing, and `q` doesn't ask before it quits.
- "New coast" plays the next seed, which after 4294967295 is 0. The next game shows the forecast if the last one did. Nothing is saved.
