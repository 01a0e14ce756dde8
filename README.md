# touchtargets
Decides which small control a finger meant. You give it a screen's targets and each touch's center and radius. It returns a target with a corrected point, a miss, or a region to magnify for a second try.

Add it to a Stet program with `stet add DIR ui/touchtargets`, where DIR is this folder.

```stet
import ui/touchtargets { Rect, Screen, Target, Touch }

fn main() {
  screen = Screen(Rect(0, 0, 400, 800), [  // A Rect is left, top, width and height.
    Target { boxes: [Rect(0, 100, 200, 18)] },
    Target { boxes: [Rect(0, 118, 200, 18)] },
    Target { boxes: [Rect(300, 100, 16, 16)], kind: :destructive },
  ])

  hit = match screen.resolve(Touch(50, 118, 20)) {  // A Touch is x, y and radius.
    :hit(hit) => hit
    :miss => return
    // Draw magnifier.region so that it fills magnifier.view, and wait for the next touch.
    :magnify(magnifier) => screen.retry(magnifier, Touch(90, 120, 20)) else return
  }

  Console.print("target {hit.target} at {hit.point.x}, {hit.point.y}")  // target 0 at 36, 113
}
```

demo/main.stet is a fuller program, with layers, clips and a learned habit.

## Targets
A target is known by its position in your list. Coordinates are whole numbers, in any unit, up to a billion either side of 0. A rectangle includes its left and top edges, and not its right and bottom ones.

| Field | Meaning |
|-|-|
| `boxes` | Its rectangles. A link that wraps has one for each line. |
| `layer` | A higher layer covers a lower one. Within a layer, a later target covers an earlier one. The default is 0. |
| `clip` | Nothing shows outside this rectangle. For nested clips, pass their `intersection`. |
| `kind` | `:ordinary`, which is the default, `:destructive`, or `:inert` for a panel or a backdrop that only covers things. |
| `host` | The position of the target that it sits on, which then gives way to a near miss (see below). The default is none. |

## Destructive targets
A first try chooses a destructive target only if the finger is wholly on it, or touches it with the aim on an exposed part of it. The *aim* is the touch's center less the person's offset. Where such a target would win without that, you get a magnifier for it alone. So a tap on a toolbar doesn't delete a row that has scrolled under it.

That costs some second tries. With a shake of 8 units, a lone bin that's 16 units across asks about half the time, up from about 18% without this rule. tests/lone_bin.tests measures 53% and 19%, for a finger of radius 10 to 22.

**A palm that's aimed on a destructive target can still choose it,** since a touch can't show what was meant.

## A small control on a row, chip or card
A control that sits on something tappable has no free space to grow into. Name what it sits on as its `host`, and it becomes a *guest* of that target, as do its own guests.

```stet
screen = Screen(Rect(0, 0, 400, 800), [
  Target { boxes: [Rect(0, 100, 400, 52)] },                                // a row
  Target { boxes: [Rect(322, 118, 16, 16)], host: 0 },                      // its star
  Target { boxes: [Rect(354, 118, 16, 16)], host: 0, kind: :destructive },  // its bin
])

near_star = screen.resolve(Touch(312, 126, 10))  // the star, at 322, 126
near_bin = screen.resolve(Touch(372, 126, 15))   // a magnifier, for the bin and the row
clear = screen.resolve(Touch(312, 126, 9))       // the row, since the finger is wholly on it
```

The row gives way if the finger touches a guest and the aim is in the margin that the guest would have in free space. It keeps the area around its own middle, so a short chip isn't swallowed by its cross. And a finger that's aimed at the star's edge gets the star, with no magnifier for the row. A name is ignored if it isn't in the list, if either target is inert, or if the host isn't behind the guest. A second try takes no account of hosts.

**A finger that's wholly on the row gets the row, however near the star is.** So a stylus gains little.

Here's how often a simulated person gets what they meant on a list of such rows, counting second tries. They have a shake of 8 units, and a finger of radius 10 to 22 (tests/mail_rows.tests).

| They mean | Without hosts | With hosts |
|-|-|-|
| The star | 58% (26% see a magnifier) | 98% (5% see one) |
| The bin | 58% (26% see a magnifier) | 97% (65% see one) |
| The row, anywhere left of the star | 100% | 96% |
| The star, with a stylus of radius 1 | 46% | 54% |

The row pays for it beside the star, where a tap that was meant for it now gets the star. Each figure is from 2,000 taps, in which the finger never got a bin that it didn't mean.

## Several taps on the same control
Pass the target that the last tap chose as `recent`. If the touch would open a magnifier that lists it, you get a hit on it instead, unless it's destructive.

```stet
screen = Screen(Rect(0, 0, 400, 800), [
  Target { boxes: [Rect(100, 300, 24, 14)] },  // an up arrow
  Target { boxes: [Rect(100, 314, 24, 14)] },  // a down arrow
])

first = screen.resolve(Touch(112, 314, 15))             // a magnifier, for both
again = screen.resolve(Touch(112, 314, 15), recent: 0)  // the up arrow, at 112, 313
lower = screen.resolve(Touch(112, 315, 15), recent: 0)  // the down arrow, which was never in doubt
```

**Someone who moves to the neighbor and lands between the two gets the recent one.** So pass it only for a moment, such as half a second. The package has no clock and remembers nothing, so that's up to you.

A target that isn't a contender changes nothing, and nor does a position that isn't in the list. Nor does a destructive target, so a second deletion takes as much care as the first. A hit or a miss always stays as it is.

A simulated person with a shake of 8 units tapped that up arrow five times. A magnifier opened after the first tap in 40% of the runs without `recent`, and in under 1% with it. They got the wrong arrow on 15% of the taps without it, and 16% with it (tests/arrows.tests).

## Calls
| Call | What it does |
|-|-|
| `Screen(bounds, targets, min_size)` | Works out what's exposed. Make a new one when the layout changes. Anything that shows less than `min_size` across or down is enlarged into free space. The default of 44 suits points or CSS pixels. |
| `screen.resolve(touch, offset, recent)` | Returns `:hit(hit)`, `:miss` or `:magnify(magnifier)`. The last two are optional. The offset says where the person lands: `Offset { y: 6 }` is 6 low. `recent` is the position of the target that the last tap chose. |
| `screen.retry(magnifier, touch, offset)` | Decides the next touch, passed as it came. Returns a hit on the unmagnified screen, or none. A magnifier knows its contenders by position, so close it if your targets' positions in the list change. |
| `screen.learn(edit habit, touch, target)` | Teaches a `Habit()` which target a touch meant. Teach it only the hits that the person didn't undo (see below). Pass `habit.offset()` to the two calls above. To keep it between runs, save that offset and start from `Habit(offset)`. |
| `screen.exposed_parts(target)` | Returns the rectangles of a target that can be seen. |
| `magnifier.to_view(rect)`, `magnifier.to_screen(point)` | Convert between the screen and the magnified view, as for highlighting `magnifier.contenders`. |

A touch that's wholly on one target chooses it. Otherwise each target in reach is scored by how much of the finger's pressure it gets, for its size, and by how close it is. Hosts can change which of them compete. If a second one comes near the best score, you get a magnifier. You also get one if the best is destructive, and is only grazed or doesn't have the aim on it. A recent ordinary target can take a magnifier's place. NOTES.md has the finer rules.

With 1,000 targets showing, a Screen takes about 3 ms to make, and a touch about 0.02 ms. Making one grows as the square of what's showing, to about a second for 10,000. If layers give the same picture, the order of the list makes little difference to either time (test/any_order.stet). Long targets that all cross each other cost more: 500 by 500 take half a second, and 1,000 by 1,000 take six. Targets that are off the screen add little, though each second try goes through them all, which takes about 20 ms for a million (test/crowded.stet). Naming hosts adds little, unless they're nested thousands deep: a palm on 10,000 targets, each a guest of the one before, takes about 0.2 seconds.

## A habit believes what it's told
The package can't know which target was meant, so a habit learns from a wrong hit just as it does from a right one. **Teach it only the hits that the person didn't undo,** as by going straight back.

On a list of links 18 high with nothing else to tap, a simulated steady finger that lands 12 low got the right link 29% of the time with no habit, and 5% when the habit was taught every hit. With a fifth of the taps on lone icons, it got 100%.

## What's proved
These hold for every screen, touch, offset, recent target and `min_size`. The *aim* is the touch's center less the offset, stopped at the edge of the screen. The finger *touches* a target if any of its contact is on an exposed part, with no offset or enlargement. One point is enough.

**A first try**
- A hit's point is in an exposed part of its target: inside one of its boxes, its clip and the screen, and under nothing else. So a covered target never wins. Nor does an inert one.
- A touch that's wholly on the exposed parts of one target, which isn't inert, chooses that target. Contact that hangs off the screen doesn't count against it, but a touch that's centered off the screen misses.
- A destructive target is chosen only if the touch is wholly on it, or if the finger touches it and the aim is on an exposed part of it.
- If the scores would choose a destructive target without that, you get a magnifier for it alone, on any screen that's at least 2 by 2. Any other target that they would choose is chosen, unless hosts change that.
- A target is chosen only if it's *in reach*: the finger touches it, or would if it were centered on the aim, or the aim is in the margin that your `min_size` gives it in free space.
- If an ordinary target is the only one in reach, it's chosen, unless the aim is on an inert target in front of it.
- A hit's point is the exposed point that's closest to the aim in one of its target's boxes. Another of its boxes may be closer.

**Hosts, on a first try**

All of the above hold with hosts named. Hosts change an answer in only two cases, and never if the finger is wholly on one target or touches no guest.
- A host *gives way* if the finger touches one of its guests, and the aim is on the host, away from its middle and in the margin that the guest would have in free space. A hit is then on an ordinary guest of it that the finger touches, or on the host if that's recent. A magnifier lists the host, and otherwise only guests of it that the finger touches.
- If the aim is on an ordinary guest that the finger touches, and that guest doesn't give way itself, none of its hosts is chosen or listed.

Even in those two cases:
- A destructive target is chosen only if it would be with hosts ignored, given the same recent target.
- If you aim on a target at its middle, and would get it with hosts ignored and nothing recent, you still get it, at the same point. The middle reaches a quarter of `min_size` each way.

That leaving the names out gives the same answer as ignoring them is only tested.

**A recent target**
- If none is passed, none of these rules changes the answer.
- It changes an answer only from a magnifier that lists it to a hit on it. A destructive one never changes it.
- If a magnifier would list it, and it's ordinary, it's chosen.

**A second try**
- All that's listed under "A first try" holds, apart from the two rules for a destructive target, with the view for the screen and each target's magnified image for the target. The hit's point is given back on the unmagnified screen, within the magnifier's region.
- A destructive target is chosen only if the finger touches it. It isn't chosen while the aim is on an exposed part of another target, unless the touch is wholly on the destructive one. An inert target, such as a toolbar or a dialog's panel, gives no such protection here.
- A destructive target that isn't one of the magnifier's contenders is chosen only if the finger itself, with no offset, is centered on what the view shows of it. That can be where the first touch was, so this doesn't protect against a double tap.

**A magnifier**
- Its region and view are on the screen, and the view is exactly the region's size times the zoom.
- It lists at least two targets, or else a destructive one. Each was in reach, none is inert, and the region has an exposed point of each.
- If the first that it lists is destructive, it also lists the target that the aim is on, unless that's inert.
- While the screen stays the same, each contender has a spot where a second try of radius 0 wins it. That a wider finger can is only tested.

**The rest**
- A habit's offset doesn't change along an axis where what's exposed of the target spans more than `min_size`. It doesn't change at all for a touch that's centered further than that from the target.
- Along each axis, learning never takes an offset further than `min_size` from 0, or further out if it started beyond that.
- Learning only moves an offset toward how far the touch landed from the middle of the part that was aimed at, whichever of the target's `exposed_parts` that was. So apart from rounding, taps in the middle of a part never teach an offset.
- `exposed_parts` returns all that's exposed of a target, and nothing else.
- No call panics if its numbers are in range, including the right and bottom edges of each `Rect(…)`. The exception is `Rect.nearest`, which you don't need, and which requires a rectangle that isn't empty.

## What's only tested
- The scores, and so which of several targets in reach wins, which of its boxes gets the point, and what counts as a graze. tests/exact_scores.tests compares grazes, ties and rivals with exact arithmetic.
- Whether a touch with several targets in reach gets a hit, a magnifier or a miss, and who wins a close second try. Two steps of that are proved by themselves. The one that picks rivals keeps just those with at least 70% of the leader's score, rounded down as scores are. The one that places a magnifier keeps every contender, and doesn't give up if their points fit in half the screen's width and height. If they don't fit, the touch misses, even where a host gave way.
- Which guest wins when a host gives way, whether that takes a magnifier, and the order of its contenders. src/first_try.tests compares those with a model.
- Which box of a recent target gets the point. src/recent.tests compares that with a model.
- That hosts change nothing in a second try, in learning or in `exposed_parts`.
- The choice of zoom, and how much shows around the contenders.
- That a habit does learn, and how fast.
- How long anything takes.

tests/contenders.tests piles up random targets, with hosts and without, and tries to win each contender with the finger and the offset that opened the magnifier. With a radius of up to 22, it has to win them all, apart from destructive targets that show a sliver one unit thick. Those can need a smaller touch, and so can thicker slivers under a wider finger or on a smaller screen (see NOTES.md).

tests/person.tests tries the scores and the habit together, with a simulated shaky finger that lands off center. On tightly packed links it gets the one that it meant over 95% of the time, where a plain hit test gets under 75%. On small icons that's over 98%, against under 50%. It also shows a habit going wrong on a bare list when it's taught every hit, and getting over 99% when it's taught only the right ones. The scores haven't been tuned on real people.
