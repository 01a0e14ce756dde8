# touchtargets
On a crowded screen, a fingertip covers several controls at once. This Stet package decides which of them the finger meant. You give it the screen's targets, and then each touch's center and radius. It answers in one of three ways:

- A *hit* gives the target, and a corrected point on a part of it that can be seen.
- A *miss* means that nothing should happen.
- A *magnifier* means that the touch was too close to call. Your app shows that region enlarged, and the person gets a *second try*. The targets that it asks about are its *contenders*.

## Try it
Start a program and add the package to it. DIR is the path of this folder.

```sh
stet new hello tool empty
cd hello
stet add DIR ui/touchtargets
```

Put this in src/main.stet, and run `stet run`.

```stet
import ui/touchtargets { Rect, Screen, Target, Touch }

fn main() {
  // A Rect is left, top, width and height.
  screen = Screen(Rect(0, 0, 400, 800), [
    Target { boxes: [Rect(0, 100, 200, 18)] },
    Target { boxes: [Rect(0, 118, 200, 18)] },
    Target { boxes: [Rect(300, 100, 16, 16)], kind: :destructive },
  ])

  // A Touch is x, y and radius.
  hit = match screen.resolve(Touch(50, 118, 20)) {
    :hit(hit) => hit
    :miss => return
    // An app would draw magnifier.region so that it fills magnifier.view, and wait for a touch.
    :magnify(magnifier) => screen.retry(magnifier, Touch(90, 120, 20)) else return
  }

  Console.print("target {hit.target} at {hit.point.x}, {hit.point.y}")
}
```

The first touch lands between two links, so it opens a magnifier. The second try picks the upper link, and the program prints `target 0 at 36, 113`.

For a fuller program, with layers, clips and a learned habit, run `stet run demo/main.stet` in this folder.

## Targets
A target is known by its position in your list. Coordinates are whole numbers, in any unit. A rectangle includes its left and top edges, and not its right and bottom ones. The parts of a target that can be seen are *exposed*.

| Field | Meaning |
|-|-|
| `boxes` | These are its rectangles. A link that wraps has one for each line. |
| `layer` | A higher layer covers a lower one. Within a layer, a later target covers an earlier one. The default is 0. |
| `clip` | Nothing shows outside this rectangle. For nested clips, pass their `intersection`. |
| `kind` | The default is `:ordinary`. Use `:destructive` for something like a Delete button, and `:inert` for a panel or a backdrop that only covers things. |
| `host` | This is the position of the target that it sits on, if there is one (see below). |

## Calls
| Call | What it does |
|-|-|
| `Screen(bounds, targets, min_size)` | It works out what's exposed, so make a new one when the layout changes. `min_size` is the size that small targets are enlarged to. Its default of 44 suits points or CSS pixels. |
| `screen.resolve(touch, offset, recent)` | It decides a first try, and returns `:hit(hit)`, `:miss` or `:magnify(magnifier)`. The last two arguments are optional, and are explained below. |
| `screen.retry(magnifier, touch, offset)` | It decides a second try, which you pass as it came. It returns a hit on the unmagnified screen, or none. There's no third try. |
| `screen.learn(edit habit, touch, target)` | It teaches a `Habit()` which target a touch meant. |
| `screen.exposed_parts(target)` | It returns the rectangles of a target that can be seen. |
| `magnifier.to_view(rect)`, `magnifier.to_screen(point)` | They convert between the screen and the magnified view, as for highlighting `magnifier.contenders`. |

## How a touch is decided
Most people land a little to one side of what they mean. That's their *offset*, and `Offset { y: 6 }` is 6 low. The *aim* is the touch's center less the offset, stopped at the edge of the screen. The finger *touches* a target if any of its contact is on an exposed part, before any offset.

A target that shows less than `min_size` across or down is enlarged into the free space around it. The area that it gains is its *margin*. A target is *in reach* if the finger touches it, or would if it were centered on the aim, or if the aim is in its margin.

A finger that's wholly on one target chooses it. Otherwise each target in reach is scored by how much of the finger's pressure it gets, for its size, and by how close it is. The best one wins, unless another has at least 70% of its score. That one is a *rival*, and then you get a magnifier. NOTES.md has the finer rules.

### Destructive targets
A first try chooses a destructive target only if the finger is wholly on it, or touches it with the aim on an exposed part of it. Where such a target would win without that, you get a magnifier for it alone. So a tap on a toolbar doesn't delete a row that has scrolled under it.

### A small control on a row, chip or card
A control that sits on something tappable has no free space to grow into. Name what it sits on as its `host`, and it becomes a *guest* of that target, as do its own guests.

```stet
screen = Screen(Rect(0, 0, 400, 800), [
  Target { boxes: [Rect(0, 100, 400, 52)] },                                // a row
  Target { boxes: [Rect(322, 118, 16, 16)], host: 0 },                      // its star
  Target { boxes: [Rect(354, 118, 16, 16)], host: 0, kind: :destructive },  // its bin
])

near_star = screen.resolve(Touch(312, 126, 10))  // the star, at 322, 126
near_bin = screen.resolve(Touch(372, 126, 15))   // a magnifier, for the bin and the row
clear = screen.resolve(Touch(312, 126, 9))       // the row, since the finger is wholly on it
```

The row *gives way* if the finger touches a guest and the aim is in the margin that the guest would have in free space. It keeps the area around its own middle, so a short chip isn't swallowed by its cross. And a finger that's aimed at the star's edge gets the star, with no magnifier for the row. A name is ignored if it isn't in the list, if either target is inert, or if the host isn't behind the guest. A second try takes no account of hosts.

### Several taps on the same control
Pass the position of the target that the last tap chose as `recent`. If the touch would open a magnifier that lists it, you get a hit on it instead, unless it's destructive. Nothing else changes. The package has no clock and remembers nothing, so it's up to you to pass it only for a moment, such as half a second.

```stet
screen = Screen(Rect(0, 0, 400, 800), [
  Target { boxes: [Rect(100, 300, 24, 14)] },  // an up arrow
  Target { boxes: [Rect(100, 314, 24, 14)] },  // a down arrow
])

first = screen.resolve(Touch(112, 314, 15))             // a magnifier, for both
again = screen.resolve(Touch(112, 314, 15), recent: 0)  // the up arrow, at 112, 313
lower = screen.resolve(Touch(112, 315, 15), recent: 0)  // the down arrow, which was never in doubt
```

### Learning a person's offset
Make a `Habit()`, tell it about each hit with `screen.learn`, and pass `habit.offset()` to `resolve` and `retry`. To keep it between runs, save that offset and start from `Habit(offset)`.

## How much it helps
These figures come from simulated people with shaky fingers. The scores haven't been tuned on real people.

- Someone who lands off center gets the right one of some tightly packed links over 95% of the time, where a plain hit test gets under 75%. On small icons that's over 98%, against under 50% (tests/person.tests).
- On a list of mail, naming hosts takes the star from 58% to 98%, and the bin from 58% to 97%, counting second tries. The row falls from 100% to 96% (tests/mail_rows.tests).
- In five taps on the up arrow above, a magnifier opens after the first tap in 40% of the runs without `recent`, and in under 1% with it. The wrong arrow gets 15% of the taps without it, and 16% with it (tests/arrows.tests).

## Limits
**Deleting**
- Ignore a touch that comes before a magnifier can have been seen, or a double tap can delete. The view may put a destructive target right under the finger.
- A palm that's aimed on a destructive target can still choose it, since a touch can't show what was meant.
- A small destructive target often takes a second try. A lone bin that's 16 units across asks a shaky finger about half the time (tests/lone_bin.tests).
- A destructive target that shows only a sliver may need a smaller touch than a finger, even in a magnifier (tests/contenders.tests).

**Habits**
- A habit learns from a wrong hit just as it does from a right one, and can then do worse than no habit (tests/person.tests). Teach it only the hits that the person didn't undo.
- After a magnifier, teach it the first touch, with the target that the second try chose.
- A restored habit is unsteady for its first few touches, since the saved offset doesn't say how many touches it came from.

**Hosts**
- Don't name a host that's barely larger than its guest, since it becomes almost impossible to tap.
- A finger that's wholly on a host gets the host, however near the guest is. So a stylus gains little.

**Recent targets and changing lists**
- A recent target's position goes stale when the list changes, so stop passing it. A magnifier knows its contenders by position too, so close it if their positions change.
- Someone who moves to a neighbor and lands between the two gets the recent one. A recent row can even take a thumb that's centered on an icon which doesn't name it as its host.

**Shapes and sizes**
- Near their common edge, a sliver can beat the target that the finger is centered on.
- If the contenders' corrected points span more than half of the screen's width or height, as under a palm, they can't be magnified and the touch misses.
- Coordinates reach a billion either side of 0, and that includes the right and bottom edges of each `Rect(…)`. `Rect.nearest` panics on an empty rectangle.
- The time to make a Screen grows as the square of what's showing, and faster if long targets all cross each other. It's about 2 ms for 1,000 icons and 0.2 seconds for 10,000, where a touch takes under a millisecond. Each second try goes through every target, even those off the screen, and hosts that are nested thousands deep slow down a palm (test/crowded.stet).

## What's proved, and what's only tested
`stet prove` proves these for every screen, touch, offset, recent target and `min_size`. The exact claims, and some finer ones, are in touchtargets.stet and src/proofs/resolve.stet.

- On either try, a hit is on an exposed part of a target that's in reach and isn't inert. A finger that's wholly on such a target gets it.
- A first try gives a destructive target only if the finger is wholly on it, or touches it with the aim on it. A second try gives one only if the finger touches its image, and is centered on that image if it wasn't a contender. It doesn't give one while the aim is on another target that isn't inert, unless the finger is wholly on the destructive one.
- A magnifier fits on the screen and shows each contender. On the same screen, a second try of radius 0 can win each of them.
- Compared with ignoring hosts, a first try never gives an extra destructive target, and is no different if the finger touches no guest. With nothing recent, a host keeps a hit that's aimed on it at its middle.
- A recent target changes an answer only from a magnifier that lists it to a hit on it. It always does so if it's ordinary, and never if it's destructive.
- Apart from rounding, taps in the middle of an exposed part never teach a habit an offset.
- No call panics within the limits above.

These are only tested, by `stet test --scripts`:

- The scores are tested, and so is which of several targets in reach wins, and whether that takes a magnifier.
- Tests show that leaving the hosts' names out is the same as ignoring them, and that hosts change nothing but a first try.
- Tests also cover the zoom, that a whole finger can win each contender, that a habit does learn, and speed.
