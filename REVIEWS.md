# Reviews

## 2027-01-09, of 820ec04
I read all of the code and its claims, and drove the built page in Chromium by mouse and keyboard. No real GPU, phone or touch screen was tried.

These went right:
- 776 random steps of tools, Undo, limits, resets and reloads. Nothing panicked, the four figures added up, no hold was over the limit, and the stops shown were those that were kept.
- Trials of the town at every limit. On 41 straight lines, a limit of 3 s or 8 s never saved less than 0 s did.
- A stop that's dragged on ahead of its train. The train calls there afresh each time, as README.md says.
- Six joined rings of the greatest length at 8 s, with their 72 stops spread out or crowded, and with 318 switches. Play kept pace, even beside a trial, which took 150 s and whose rows added up.
- The layout at 1280 by 720 with a scroll bar, with each tool's hint, and with both warnings at once.

### Bugs
Both are on a map with every line erased, in a window of 1032 by 560, where a span is ten pixels. Points are pixels from the map's top left corner.

**1. A stroke with a sharp turn makes a track that lies on top of itself.**
- Input: with Line, drag from (180, 280) to (480, 280) to (180, 380). That's a V whose arms end ten spans apart.
- Right answer: a line with two arms, as drawn, or else a refusal. The stroke never goes over itself, and the map is how a player judges how far a spark has to go.
- What it did: it drew a Y. For about 18 spans the way back lies exactly on the way out, and looks like one track. Copper Row and Dynamo stand three spans apart on it, with their names overlapping, though they're 29 spans apart along the line. A Z, as from (60, 100) to (300, 100) to (60, 200) to (300, 200), does the same, and so does a flat triangle.

**2. Where a track lies on itself, a dragged stop jumps to the hidden part, or won't move.**
- Input: on that V, run a trial. With Shift, drag Dynamo from (310, 280) to (290, 280), a pixel at a time, and run another.
- Right answer: Dynamo moves two spans, from post 45 to post 47, which is under the pointer. README.md says that where two things are at one point, every tool takes the one on top, and Dynamo's own part of the track is on top.
- What it did: Dynamo went to post 11, which is 34 spans away and past two other stops, with no sign of that on the map. The trial fell from 80.2% to 58.7%. Dragging Joule Park leftward from (450, 280) took it from post 31 to 27 after one pixel, and to 32, 26, 33 and 25 after 7, 13, 16 and 22.
- This doesn't need bug 1. On the town, draw from (180, 480) to (480, 480) and straight back, and drag Maxwell from (340, 480) to (370, 480). It stays where it is, and the page says nothing.

### For the owner to decide
I saw each of these, and README.md allows it or doesn't rule it out.
- **An unsaved map can be lost for good.** With the storage full, draw a line in one tab, and erase a switch in another. The first tab loses its line, and its Undo is emptied. If the storage has been wiped, it's enough to open a second tab and move its hold limit: the first tab's whole map becomes the town, with no Undo.
- **A saved map that can't be read is overwritten by any change,** even one step of the hold limit. No copy is kept, though just its last character may be missing.
- **Start over asks nothing, and a reload makes it final.** It also replaces the map in every other tab, and empties their Undo.
- **Undo goes back only 100 steps,** which README.md doesn't say. Erase a line and throw a switch 100 times, and the line can't be brought back.
- **An unsteady click beside a stop is an edit.** Press a span and a half to the right of Copper Row, and slip one pixel. The stop moves a post, and a running trial is cancelled. A flywheel ignores such a slip.
- **The keyboard alone can't reset the figures during its own drag.** Tabbing to the button takes the drag back, though the ticket says that a reset works at any time and doesn't end a drag.
- **A trial can rank two limits the wrong way round for longer play.** The town saves 57.9% at 3 s and 57.6% at 4 s in a trial, but 58.4% and 58.7% in an hour.
- **A refusal's toast covers Run a trial** while it shows, at 1032 by 560. At 1280 by 720 it takes three of them.

## 2027-01-09, a second review, of f0e52a4
I read the code that runs, and drove the built page in Chromium where the first review hadn't: two lines in one place, touch, and faults of the browser. Touch and phones were emulated, and the GPU was in software. The code is as it was, so the first review's two bugs are still open.

These went right:
- Trials of 40 random maps, built with the tools, at every limit, and half of them after a reload. Every total and row matched a plain model in JavaScript. I wrote that after reading the code, so it would share a mistaken rule.
- Taps, drags, long presses and cancelled touches. A phone that's turned during a drag, a drag that leaves the window, and a right click during one.
- A crash of the GPU's process, a frozen tab, Back to a cached page after another tab's edit, and a browser that forbids storage.
- A trial whose worker can't be fetched, and another once it can. Thirty cancelled trials left no worker behind.
- The report on phones either way up, and at 1280 by 720 with a touch screen's larger buttons.
- On six rings of 153 spans, each step of a stop's drag showed within 140 ms. A scribble of 3,000 points was refused in 0.2 s.

### Bugs
Both start from the town, in a window of 1032 by 560, where a span is ten pixels. Points are pixels from the map's top left corner. Neither needs a track that lies on itself.

**1. Where two lines cross or share a stretch, the tools often take the hidden one. So Erase removes the wrong line.**
- Input: with Erase, click (360, 260), the very middle of the crossing where Azure passes over Rose. By keyboard, that's Left, Left, Up, Up and Enter.
- Right answer: Azure is erased. README.md says that where two things are at one point, every tool takes the one that's drawn on top.
- What it did: it erased Rose, and left Azure. Undo brings it back.
- It's worse along a shared stretch. With Line, drag from (160, 440) to (600, 440), so that Violet hides the bottom of the Lime ring. Erase at (380, 440) takes Violet, but at (383, 440) it takes the whole Lime ring, with its eight stops and four switches. Of the 81 pixels from (340, 440) to (420, 440), 40 erase Lime.
- The other tools do it too, where it's harder to notice. At (382, 440), Stop, Switch and Flywheel each build on Lime, though only Violet shows there. And Violet's Gasworks covers Lime's Amber Quay, which is under a pixel away: at (313, 440), on Gasworks, Shift drags Amber Quay and Erase removes it.

**2. On a shared stretch, the line on top can be shown in the hidden line's tint.**
- Input: draw Violet as above. With Cable, drag from (160, 440) to (120, 400), which joins it to Azure.
- Right answer: Violet has no switch, so it has one tint from end to end, as it did before the cable. The panel and README.md say that joined sections share a tint.
- What it did: Violet is purple at both ends, but blue for about 20 spans in the middle, which is the tint of the Lime section under it. So Violet looks cut in two places, and its middle looks joined to Lime. It's neither. The proved rule is about the tints that are given, and this is in what's drawn.

### For the owner to decide
I saw each of these, and README.md allows it or doesn't rule it out.
- **A double click with Erase on a stop takes its whole line.** At Amber Quay, the first click erases the stop and the second the Lime ring. Pressing on the stop and sliding four spans along the track before letting go erases the ring too.
- **Scrolling the panel by touch can change the hold limit.** At 390 by 800, a swipe upward that began on the slider scrolled the panel, but also set the limit from 3 s to 7 s. That was kept, it cancelled the running trial, and Undo doesn't cover it.
- **A circle that overshoots its start looks like a ring, and isn't one.** Draw one of radius 100 about (380, 280), clockwise from (480, 280), and go on for 24 degrees past the start. It's a line whose two end stops lie on each other. No train or spark crosses the join, and the page says nothing.
- **On a phone, a hold's label can seem to belong to another stop.** At 390 by 800, Tesla's is about eight spans below Tesla, beyond Tinkers Yard, and lies against Dynamo. It names no stop.
- **Without WebGPU, the tools still edit the map that can't be seen.** Under "This page needs WebGPU.", a click with Erase removed the Lime ring, and that was kept.
