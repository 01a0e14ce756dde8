# Reviews

## 2027-01-07, at 0c0495e
I found one small bug, and nothing that breaks SPEC.md or a rule that must always hold. The first point for the owner matters more than the bug does.

Unless a case says otherwise, the screen is 400 by 800 at 0, 0, `min_size` is 44, there's no offset, and the targets are in one layer, in the order given. A box is left, top, width and height. A touch is x, y and radius.

### What I tried
- From a program that adds the package as README.md says, I compared about 900,000 first tries, 350,000 more with a recent target and 320,000 second tries with a cell-by-cell model of NOTES.md that works out pressure in exact fractions. The screens were small and random, with layers, clips, hosts and several boxes to a target. Under 50 answers differed. Those that I read were the bug below, or the order of two contenders with equal scores, which no rule fixes.
- On grids of buttons, the finger that opened a magnifier won each of 9,632 contenders at the middle of its image.
- Tied second tries, repeated taps, the screen's edges, empty and one-unit screens, extreme coordinates, radii, layers and positions, and long runs of learning.
- 10,000 targets that were scattered, identical or listed front to back, and one target with 10,000 boxes. The slowest took under 4 seconds: 10,000 icons listed before 30 full-screen backgrounds in a lower layer. With the backgrounds first, it took 0.4.

### Bug: exactly a quarter of the pressure is sometimes a graze (minor)
- **Input:** a button is (104, 101, 20, 20), and an inert panel is (0, 0, 101, 800). The touch is (100, 100, 18).
- **Right answer:** the button at 104, 101. It gets 5/12 of the most that it could across, and 3/5 down, which is exactly a quarter. NOTES.md says that a graze is *less* than a quarter, as does the test "exactly a quarter is a press, of a destructive target or from a panel".
- **What it did:** it missed. With the button destructive and no panel, it opened a magnifier where the rule gives a hit.

### For the owner to decide
The rules allow each of these, and I saw each one. They could hurt a user, so they're here even though most look deliberate.

1. **A double tap can delete something that was nowhere near the finger.** Two rows are (0, 0, 400, 52) and (0, 52, 400, 52), and a destructive bin is (354, 18, 16, 16). The touch (338, 52, 15), whose center is 25 from the bin, opens a magnifier for just the two rows. The same touch as a second try gives the bin, at 362, 24. Near the screen's corner, the bin's image appears right under the finger, which meets rule 8. README.md doesn't tell an app to ignore a touch that comes before the person can have seen the magnifier.
2. **A tap on a toolbar or a dialog can delete something behind it.** A destructive row (0, 17, 400, 44) has scrolled under an inert toolbar (0, 0, 400, 60), and shows a strip one unit thick. The touch (200, 45, 20), 15 inside the toolbar, gives that row at once. So does (200, 254, 20) with a destructive row (0, 200, 400, 100) behind an inert dialog (40, 250, 320, 200). Rule 9 leaves out inert targets.
3. **A recent destructive target wins on one point of contact.** With just a bin at (300, 100, 16, 16), the touch (308, 135, 20) opens a magnifier, but gives the bin if it's recent. That's the first open question in NOTES.md. After a deletion, the same position in the list is likely to be the next row's bin. README.md warns about changed positions for a magnifier, but not for `recent`.
4. **A magnifier that's kept open while the list shifts can delete what it didn't ask about.** Two links are (0, 382, 400, 18) and (0, 400, 400, 18), and a destructive Delete is (0, 444, 400, 100). In the magnifier from (200, 400, 20), the touch (200, 518, 20) misses. On a new Screen without the first link, it gives Delete. README.md tells the app to close the magnifier, and nothing checks that it did.
5. **On a short screen, naming a host can turn a hit into a miss.** The screen and a row are both (0, 0, 400, 32), and a destructive cross is (322, 0, 12, 12). The touch (328, 27, 20) gives the row, but misses if the cross names the row as its host. The limit that's meant for a palm catches a fingertip here.
6. **A recent target can change a hit,** against the ticket's second "must hold". A destructive card is (100, 100, 200, 200), its guest is a chip (190, 190, 22, 22), and the chip's is an icon (192, 192, 20, 20). The touch (191, 191, 20) gives the icon, but gives the chip if that's recent. That's the second open question in NOTES.md.
7. **An offset can delete while the finger is centered on another control.** A destructive Delete is (0, 0, 400, 100), and Keep is (0, 100, 400, 100). With an offset of 6 low, (200, 103, 15) gives Delete. An earlier ticket chose that, and also chose to let a habit learn from wrong hits. Together, they mean that a badly taught habit can delete.

## 2027-01-07, at 01e7505
This review looked where the one above didn't, and its cases are written in the same way. I found one slow case that README.md rules out, two minor bugs, and nothing that breaks SPEC.md or a rule that must always hold. The code hasn't changed since that review, so its findings stand.

### What I tried
- The same screen described in another way: transposed, mirrored, moved 900 million units, listed backward with layers, or with its boxes doubled or reversed. On 200,000 touches for each, the target or the set of contenders never changed. The zoom sometimes did, and so did what a habit learned (point 6).
- Times for overlapping targets in either order, and for 10,000 map pins, chart points or boxes of a route. Only bug 1 was slow.
- Screens of 162 by 197, 400 by 56 and 400 by 100, and a `min_size` of 24 and of 0, with hosts and nothing thinner than 4. The finger that opened a magnifier could win each of 20,761 contenders.
- Palms, gaps between buttons, hosts that are barely larger than their guests, 430,000 second tries on lists, and 35,000 tied ones on mirrored screens.
- A habit together with a recent target, which made it no worse, and a habit that was saved and restored.
- A caller built for JavaScript and for WebAssembly. It gave the same checksums as a native one, on 90,000 touches at three scales.

### Bug 1: overlapping targets take a hundred times as long if they're listed front first
- **Input:** the 10,000 stacked cards of test/crowded.stet, on its screen of 4,000 by 2,000. Card i is (i / 10, i / 20, 900, 900). Give it layer i, and list the cards from 9,999 down to 0. The screen looks just the same.
- **Right answer:** README.md says that making a Screen "grows as the square of what's showing, to about a second for 10,000", and excepts only long targets that cross. Listed from 0 up, these take 0.34 seconds.
- **What it did:** it took 23 seconds. That grows about as the cube: 2,000 cards take 0.23 seconds, and 4,000 take 1.7.
- **With 1,000 targets,** where README.md says about 3 ms, the cards (i, i, 900, 900) take 900 ms listed that way, and 8 ms listed from 0 up. A touch then takes over 10 ms, where README.md says 0.02.

### Bug 2: the later target sometimes wins a tied second try (minor)
- **Input:** two buttons are (180, 390, 20, 40) and (201, 390, 20, 40). An inert target has the boxes (194, 398, 4, 5) and (203, 398, 4, 5). The touch (200, 400, 20) opens a magnifier, and the second try is (200, 399, 20).
- **Right answer:** the first button. The targets, the view and the touch are all symmetric about the column at x = 200, and NOTES.md says that the earlier target wins a tie.
- **What it did:** it gave the second button. So did 113 of 35,664 such ties.

### Bug 3: a call can panic with its numbers in range (minor)
- **Input:** from a program that imports the package, `Rect(0, 0, 10, 10).intersection(Rect(20, 20, 10, 10)).nearest(Point(0, 0))`. README.md recommends `intersection` for nested clips. It doesn't list `nearest`, but any caller can use it.
- **Right answer:** README.md says, as proved, "No call panics if its numbers are in range". Either that sentence or the call is wrong.
- **What it did:** the program stopped, on a `require` that the rectangle isn't empty.

### For the owner to decide
The rules allow each of these, and I saw each one.

1. **A palm or a cheek can delete at once.** With just a bin at (300, 100, 16, 16), the touch (308, 250, 200), whose center is 135 from it, gives the bin with no magnifier. A button at (20, 400, 200, 44) makes no difference. A palm misses only if its contenders are far apart, and README.md doesn't tell an app to drop large touches.
2. **A gap between two buttons takes away rule 9's protection.** Keep is (100, 300, 100, 44), and a destructive cross is (202, 314, 12, 12). The touch (199, 320, 20) opens a magnifier. The touch (200, 320, 20) gives the cross at once, though it's nearer to Keep and has far more of its contact there.
3. **Naming a host can make it almost impossible to tap.** A tile is (100, 100, 44, 44), and a play button (112, 112, 20, 20) names it as its host. The guest covers the middle that the host would keep. Of the tile's 1,536 exposed points, a finger of radius 20 gets the tile at 17, against 1,344 with no host named. Even its corner, (100, 100, 20), gives the button with no magnifier. README.md's figures are for a wide row, which loses 4%.
4. **README.md doesn't say which touch to teach after a magnifier.** Only the comment on `learn` and the demo say that it's the first. An app that passes the second gets no error. I simulated someone who lands 6 low, with a shake of 6, on 20 links that are 18 high, and taught only the right hits. They got the right link 91% of the time when taught the first touch, and 80% when taught the second.
5. **A destructive target that's made of thin boxes wins on a graze.** A round or slanted button has to be given as strips. Delete as one box, (100, 300, 100, 44), gives a magnifier for (150, 358, 20). The same area as 22 boxes, each 2 high, is chosen at once.
6. **Whether a habit learns depends on how the things over a target are divided up.** A link (0, 310, 400, 21) runs under a sidebar, (0, 0, 100, 800). A hundred touches at (250, 326, 20) teach an offset of 6 low. If the sidebar is 20 items, each 40 high, they teach nothing, though the same rectangle of the link shows.
7. **A restored habit has lost its steadiness.** After 200 touches at the middle of an icon (100, 300, 21, 21), one stray touch at (110, 282, 20), which gets the icon, moves the offset by 1. If the habit was first saved and restored as README.md says, it moves by 7. That's enough for point 7 of the review above.
8. **A recent target can take a touch that's dead center on something else.** A row is (0, 100, 400, 52), and an icon on it, with no host named, is (324, 120, 12, 12). If the row is recent, the thumb (330, 126, 30) gives the row. README.md warns only of landing between the two.
9. **A sliver beats the large target that the finger is centered on.** A row (0, 18, 400, 44) has scrolled under an inert toolbar (0, 0, 400, 60), which has a button (150, 0, 100, 60). The touch (200, 58, 20) is on the button, and gives the row with no magnifier. A view's edge makes such slivers too. With three rows, 43 high from y = 601, the touch (200, 687, 21) asks about the last two. The second try (200, 604, 21) is on the middle row's image, and gives the first row.
