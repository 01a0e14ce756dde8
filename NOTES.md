# Notes

## Open questions
None.

## Rules that must always hold
1. The point that I'm given is on a part of my target that I can see. So I never get a target that's covered, clipped away or off the screen. That holds in a magnifier too, for what it shows.
2. If my finger is wholly on one target, I get that target, whatever my habit and whatever is beside it. That holds in a magnifier too, for what it shows.
3. A first try never gives me a destructive target unless my finger is wholly on it, or touches it with my aim on it.
4. A second try never gives me a destructive target that my finger didn't touch in the magnifier. It never gives me one while I'm aiming at another target that I could have chosen, unless my finger is wholly on the destructive one. And it never gives me one that the magnifier didn't ask about, unless my finger is centered on it.
5. A magnifier fits on the screen, and shows every target that it's asking me about. A precise enough touch can choose each of them.
6. If I land in the middle of a part of my target that I can see, I'm not taught an offset.
7. Naming hosts never makes a first try give me a destructive target that it wouldn't have given me without them, with the same recent target.
8. If I aim on a host at its middle, and would get it with no hosts named and no recent target, I still get it.
9. If my finger touches no guest, I get just what I'd get with no hosts named and the same recent target.
10. A recent target changes my answer only from a magnifier that lists it to a hit on it, and never if it's destructive.

## Other rules
README.md explains the terms, and gives the main rules.

### Contact and scores
- The contact is every point within the radius of the center. A radius of 0 is just the center.
- A touch whose center is off the screen misses. Otherwise, contact that's off the screen is ignored, so a touch at the edge can still be wholly on a target.
- A touch is wholly on a target if all of its contact is on that target's exposed parts. So a finger on a small button isn't wholly on the card behind it.
- If layers give the same picture, making a screen and deciding a touch take about the same time in any order. How an exposed area is cut into rectangles isn't fixed.
- The corrected point is the target's exposed point that's closest to the aim. If the scores decided, it's in the box that scored best.
- Each box is enlarged by itself, and is small if the bounding box of what's exposed of it is. A short side grows equally at both ends. The margin lies only around what's exposed, and stops at the clip and the screen.
- Free space is where nothing shows, or only an inert target that's behind the one being enlarged. Where two margins overlap, the scores decide.
- A graze is less than a quarter of the pressure that something of that size could get. The pressure is taken at the aim, and the size is the bounding box of what's exposed of the box. An aim in a margin scores as that quarter.
- A graze doesn't reach a target from an inert one that's in front of it.
- Rounding never moves an exact quarter, an exact 70% or an exact tie to the other side of its rule. Scores that differ by a few parts in a billion may be taken as equal.

### Destructive targets
- If the best candidate is destructive and is only grazed, or is reached only by its margin or the offset, the answer is a magnifier, even with no rival.
- Where only rule 3 keeps a destructive target from winning, its magnifier is placed around the box that scored best. For that rule, the aim may be on any of its boxes.
- If the best candidate is destructive and the aim is on an exposed part of another target, ordinary or destructive, it's a close call whatever the scores. The contenders are the destructive target, its rivals and the target under the aim, each once and best first. An aim on blank space or on an inert target adds no contender.
- A destructive target can win at once if the finger touches it and the offset puts the aim on it, even with the finger centered on something else. One point of contact is enough.

### Hosts
- A host that doesn't show still links its guests to its own hosts.
- The next three rules come before those above on who competes. In them, "on" means on an exposed part.
- A host that the aim is on gives way even if it's destructive. The guest's margin is worked out as if the host were inert, and the contact and the margin may be at different boxes of that guest. Then only the host's guests that the finger touches compete, scored as if the host were inert. The best is the hit if it's ordinary and has no rival. Otherwise the contenders are the best and its rivals, best first, and then the host.
- A host doesn't give way while the aim is within a quarter of `min_size`, rounded down, of its middle, both across and down. The middle is the left plus half the width, and the top plus half the height, of the bounding box of all that's exposed of it, with each half rounded down.
- If the aim is on an ordinary guest that the finger touches, and that doesn't itself give way, its hosts at any depth stand aside. The other targets compete as usual. A destructive guest gets no such help.

### Recent targets
- A recent target wins even if it isn't the best contender, or is a host that gave way.
- The point of such a hit is in the box of the recent target that scored best, even if it was listed because the aim is on another of its boxes.

### Magnifiers
- The zoom is a whole number from 2 to 8. Where there's room, it makes the thinnest contender as thick as `min_size` and the finger. Thickness is that of the thickest exposed part within a finger's radius of the corrected point, so the rim of a covered target counts as thin.
- A second try treats the view as its screen: one that's centered outside misses, and contact outside is ignored. The finger, the offset and `min_size` aren't magnified. In a close call the best score wins, and the earlier target wins a tie, but if that target is destructive it's a miss.
- A second try doesn't need the aim on a destructive target, so an aim on blank space or on an inert target can choose one.
- In rule 4, "centered" means the finger's own center, before any offset. Where a destructive target that isn't a contender would have won without that, it's a miss, and not the next best target.

### Habits
- A habit learns only along an axis where what's exposed of the target is at most `min_size` and all its exposed parts have the same middle, and only from a touch within `min_size` of that middle. So the lines of a wrapped link teach no vertical offset, and a target with a covered corner teaches nothing. It ignores a touch that's further than that from every exposed part of the target. Recent touches count for more.
