# Reviews

## 2027-01-09, at 7179869
Each case was seen in the built page, in Chromium, starting with nothing saved. The window is 1280 by 720, with a mouse.

### Bugs, worst first
**1. After a new thing is placed over another, Delete and the arrow keys act on the other.**
- Input: build from Last Post. Press "+ Rock", and press the picture at 10, −2, on the mast. The rock is outlined, and the panel says "Rock at 10, −2". Press the Delete key.
- Right: the rock goes, and it still says "Par 19". It's the thing that's shown as picked, and README.md says that the Delete key removes that one, and that hazards may overlap anything.
- Seen: the mast is removed, the rock stays, and it says "Par 16". Undo mends it, if the player notices.
- The arrows do it too. Build from First Stretch, press "+ Lantern", and press at 4, 3, just above the parcel: it says "Lantern at 4, 3", but Delete answers "A level has 1 to 4 parcels." That happens after a tap as well. Or add a parcel at 5, −1 and press ↑: the mast moves to 5, 0, and the parcel stays.

**2. A "Discard this draft?" that's left open discards a different, later draft.**
- Input: in tab A, build from First Stretch, add a parcel at −1, 3, press "Discard", and don't answer. In tab B, press "Build a level" and "Save". Then open Humpback there, build from it, and add a parcel at 2, 2. Tab A is now showing First Stretch, with the question still over it. Answer "Discard".
- Right: the Humpback draft is kept. The question was about a draft that has since been saved, and tab A never showed the new one.
- Seen: the Humpback draft is erased, tab B is put out of the workshop, and no Undo brings it back.

**3. After the browser's Back button, one draft's moves are carried into another's first try.**
- Input: in tab A, build from First Stretch, add a parcel at −1, 3, press "Try it", and feed Straight, Up. Go to another address in that tab, such as /icon.svg. In tab B, discard the draft, open Special Delivery, and press "Build a level". In tab A, press the browser's Back, which brings the page back without a reload. Then press "Back to the workshop" and "Try it".
- Right: the old try has ended, and the new draft's has Moves 0. README.md says that discarding or saving the draft in any tab ends a try and forgets its moves, and the ticket says that they're forgotten too.
- Seen: tab A is still trying the discarded draft, and then Special Delivery's try opens with Moves 2. The moves are carried if tab B saves the draft, too. Nothing that's saved is harmed.

### For the owner to decide
These are as README.md describes them, but could cost a player something.
- **Carried moves are lost if a change makes them win early.** Try the draft with the parcel at −1, 3, and feed five Straights. Go back, undo the parcel, and try it: it opens on a win in 4. Go back, put the parcel back, and try it: Moves is 0, though the player never made a winning move. Moves that a change refuses are kept, so should these be?
- **Saving can rename a friend's level without a word.** With "Zoe's" in Your levels from a link, build the same layout from First Stretch and save it. The list now has one level, "First Stretch", and the old name can't be brought back.

### What else was tried, and held
- 220 random drafts against a separate model of the rules: every verdict, and in the 114 that could be tried, the counts, hints, refusals and carried moves. No try changed anything that was saved.
- Links with odd or blank names, huge numbers, deep nesting or no way across. A link opened in a new tab, opened twice, and opened while Discard was asking.
- Full storage, which gets a notice and keeps the last draft that fitted. Each saved item cut short, which costs no other item.
- Two tabs deleting one level, or removing the thing that the other had picked. Double presses, a held Enter, keys behind a dialog, and a drag out of the picture.
- Where a second press lands at eight window sizes, and the ticket's case 6.
- A level with 15,000 positions, where no step took over 0.2 seconds, and 1,200 moves carried on it. A par of 46 at 360 by 640. A list of 121 large levels, which opened in 0.8 seconds and had every par in 8.
