# Reviews

## 2027-01-07, at 0c0495e
I found one small bug, and nothing that breaks SPEC.md or a rule that must always hold. The first point for the owner matters more than the bug does.

Unless a case says otherwise, the screen is 400 by 800 at 0, 0, `min_size` is 44, there's no offset, and the targets are in one layer, in the order given. A box is left, top, width and height. A touch is x, y and radius.

### What I tried
- From a program that adds the package as README.md says, I compared about 900,000 first tries, 350,000 more with a recent target and 320,000 second tries with a cell-by-cell model of NOTES.md that works out pressure in exact fractions. The screens were small and random, with layers, clips, hosts and several boxes to a target. Under 50 answers differed. Those that I read were the bug below, or the order of two contenders with equal scores, which no rule fixes.
- On grids of buttons, the finger that opened a magnifier won each of 9,632 contenders at the middle of its image.
- Tied second tries, repeated taps, the screen's edges, empty and one-unit screens, extreme coordinates, radii, layers and positions, and long runs of learning.
- 10,000 targets that were scattered, identical or listed front to back, and one target with 10,000 boxes. The slowest took under 4 seconds: 10,000 icons listed before 30 full-screen backgrounds in a lower layer. With the backgrounds first, it took 0.4.

### Bug: exactly a quarter of the pressure is sometimes a graze (minor)
- **Input:** a button is (104, 101, 20, 20), and an inert panel is (0, 0, 101, 800). The touch is (100, 100, 18).
- **Right answer:** the button at 104, 101. It gets 5/12 of the most that it could across, and 3/5 down, which is exactly a quarter. NOTES.md says that a graze is *less* than a quarter, as does the test "exactly a quarter is a press, of a destructive target or from a panel".
- **What it did:** it missed. With the button destructive and no panel, it opened a magnifier where the rule gives a hit.

### For the owner to decide
The rules allow each of these, and I saw each one. They could hurt a user, so they're here even though most look deliberate.

1. **A double tap can delete something that was nowhere near the finger.** Two rows are (0, 0, 400, 52) and (0, 52, 400, 52), and a destructive bin is (354, 18, 16, 16). The touch (338, 52, 15), whose center is 25 from the bin, opens a magnifier for just the two rows. The same touch as a second try gives the bin, at 362, 24. Near the screen's corner, the bin's image appears right under the finger, which meets rule 8. README.md doesn't tell an app to ignore a touch that comes before the person can have seen the magnifier.
2. **A tap on a toolbar or a dialog can delete something behind it.** A destructive row (0, 17, 400, 44) has scrolled under an inert toolbar (0, 0, 400, 60), and shows a strip one unit thick. The touch (200, 45, 20), 15 inside the toolbar, gives that row at once. So does (200, 254, 20) with a destructive row (0, 200, 400, 100) behind an inert dialog (40, 250, 320, 200). Rule 9 leaves out inert targets.
3. **A recent destructive target wins on one point of contact.** With just a bin at (300, 100, 16, 16), the touch (308, 135, 20) opens a magnifier, but gives the bin if it's recent. That's the first open question in NOTES.md. After a deletion, the same position in the list is likely to be the next row's bin. README.md warns about changed positions for a magnifier, but not for `recent`.
4. **A magnifier that's kept open while the list shifts can delete what it didn't ask about.** Two links are (0, 382, 400, 18) and (0, 400, 400, 18), and a destructive Delete is (0, 444, 400, 100). In the magnifier from (200, 400, 20), the touch (200, 518, 20) misses. On a new Screen without the first link, it gives Delete. README.md tells the app to close the magnifier, and nothing checks that it did.
5. **On a short screen, naming a host can turn a hit into a miss.** The screen and a row are both (0, 0, 400, 32), and a destructive cross is (322, 0, 12, 12). The touch (328, 27, 20) gives the row, but misses if the cross names the row as its host. The limit that's meant for a palm catches a fingertip here.
6. **A recent target can change a hit,** against the ticket's second "must hold". A destructive card is (100, 100, 200, 200), its guest is a chip (190, 190, 22, 22), and the chip's is an icon (192, 192, 20, 20). The touch (191, 191, 20) gives the icon, but gives the chip if that's recent. That's the second open question in NOTES.md.
7. **An offset can delete while the finger is centered on another control.** A destructive Delete is (0, 0, 400, 100), and Keep is (0, 100, 400, 100). With an offset of 6 low, (200, 103, 15) gives Delete. An earlier ticket chose that, and also chose to let a habit learn from wrong hits. Together, they mean that a badly taught habit can delete.
