# Reviews

## 2027-01-09, of 820ec04
I read all of the code and its claims, and drove the built page in Chromium by mouse and keyboard. No real GPU, phone or touch screen was tried.

These went right:
- 776 random steps of tools, Undo, limits, resets and reloads. Nothing panicked, the four figures added up, no hold was over the limit, and the stops shown were those that were kept.
- Trials of the town at every limit. On 41 straight lines, a limit of 3 s or 8 s never saved less than 0 s did.
- A stop that's dragged on ahead of its train. The train calls there afresh each time, as README.md says.
- Six joined rings of the greatest length at 8 s, with their 72 stops spread out or crowded, and with 318 switches. Play kept pace, even beside a trial, which took 150 s and whose rows added up.
- The layout at 1280 by 720 with a scroll bar, with each tool's hint, and with both warnings at once.

### Bugs
Both are on a map with every line erased, in a window of 1032 by 560, where a span is ten pixels. Points are pixels from the map's top left corner.

**1. A stroke with a sharp turn makes a track that lies on top of itself.**
- Input: with Line, drag from (180, 280) to (480, 280) to (180, 380). That's a V whose arms end ten spans apart.
- Right answer: a line with two arms, as drawn, or else a refusal. The stroke never goes over itself, and the map is how a player judges how far a spark has to go.
- What it did: it drew a Y. For about 18 spans the way back lies exactly on the way out, and looks like one track. Copper Row and Dynamo stand three spans apart on it, with their names overlapping, though they're 29 spans apart along the line. A Z, as from (60, 100) to (300, 100) to (60, 200) to (300, 200), does the same, and so does a flat triangle.

**2. Where a track lies on itself, a dragged stop jumps to the hidden part, or won't move.**
- Input: on that V, run a trial. With Shift, drag Dynamo from (310, 280) to (290, 280), a pixel at a time, and run another.
- Right answer: Dynamo moves two spans, from post 45 to post 47, which is under the pointer. README.md says that where two things are at one point, every tool takes the one on top, and Dynamo's own part of the track is on top.
- What it did: Dynamo went to post 11, which is 34 spans away and past two other stops, with no sign of that on the map. The trial fell from 80.2% to 58.7%. Dragging Joule Park leftward from (450, 280) took it from post 31 to 27 after one pixel, and to 32, 26, 33 and 25 after 7, 13, 16 and 22.
- This doesn't need bug 1. On the town, draw from (180, 480) to (480, 480) and straight back, and drag Maxwell from (340, 480) to (370, 480). It stays where it is, and the page says nothing.

### For the owner to decide
I saw each of these, and README.md allows it or doesn't rule it out.
- **An unsaved map can be lost for good.** With the storage full, draw a line in one tab, and erase a switch in another. The first tab loses its line, and its Undo is emptied. If the storage has been wiped, it's enough to open a second tab and move its hold limit: the first tab's whole map becomes the town, with no Undo.
- **A saved map that can't be read is overwritten by any change,** even one step of the hold limit. No copy is kept, though just its last character may be missing.
- **Start over asks nothing, and a reload makes it final.** It also replaces the map in every other tab, and empties their Undo.
- **Undo goes back only 100 steps,** which README.md doesn't say. Erase a line and throw a switch 100 times, and the line can't be brought back.
- **An unsteady click beside a stop is an edit.** Press a span and a half to the right of Copper Row, and slip one pixel. The stop moves a post, and a running trial is cancelled. A flywheel ignores such a slip.
- **The keyboard alone can't reset the figures during its own drag.** Tabbing to the button takes the drag back, though the ticket says that a reset works at any time and doesn't end a drag.
- **A trial can rank two limits the wrong way round for longer play.** The town saves 57.9% at 3 s and 57.6% at 4 s in a trial, but 58.4% and 58.7% in an hour.
- **A refusal's toast covers Run a trial** while it shows, at 1032 by 560. At 1280 by 720 it takes three of them.
