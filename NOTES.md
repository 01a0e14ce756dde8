# Notes

## Open questions about the spec
- **Does "wholly inside one target" mean its bounds or its exposed part?** Taken as the exposed part. A finger on a small button is also inside the bounds of the card behind it, and the card mustn't win for that.
- **What does a destructive target need, if enlargement isn't enough?** Taken as real contact: the finger has to touch an exposed part of it, before any offset is allowed for.
- **Who knows the habitual offset?** The spec doesn't say, so the caller may pass one in, or have the package learn it.
- **Can a second try ask for a third?** Taken as no. It ends in a target or a miss.

## Rules that must always hold
1. The point that I'm given is on a part of my target that I can see.
2. If my finger is wholly on one target, I get that target, whatever my habit and whatever is beside it.
3. I never get a target that's covered, clipped away or off the screen.
4. I never get a destructive target that my finger didn't touch.
5. A magnifier fits on the screen, and shows every target that it's asking me about.
6. Rules 1 to 4 hold in a magnifier too, for what it shows.
