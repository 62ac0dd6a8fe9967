# Notes

## Open questions about the spec
- **When is a blocked harbor judged?** The spec says that the harbor is lost only when no open water connects the docks to the sea, and that the town survives if boats can reach the sea when the eruption ends. Molten lava can block the channel and then drain away. So the game ends early only when hardened rock has sealed the channel, which nothing can undo. Otherwise it's judged at the end.

## Rules that must always hold
1. Lava only runs downhill. It piles up behind a barrier until it's higher than the barrier or finds a way around.
2. Lava never appears from nowhere or vanishes. All that erupts is still molten or has become rock.
3. Hardened rock stays where it is, and later lava has to get over it or around it.
4. Spraying lava never makes it hotter, and cooler lava never runs faster.
5. I lose the harbor only when no open water connects the docks to the sea, and I win only when some does.
6. I never have more pumps at work than the town owns, and water only comes through an unbroken hose from the shore.
7. Nothing moves while I've paused, and I can still give orders.
