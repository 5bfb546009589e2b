# Reviews
The five bugs below have since been fixed, and the owner has settled the questions. README.md says what holds now.

## 2027-01-09, at 7179869
Each case was seen in the built page, in Chromium, starting with nothing saved. The window is 1280 by 720, with a mouse.

### Bugs, worst first
**1. After a new thing is placed over another, Delete and the arrow keys act on the other.**
- Input: build from Last Post. Press "+ Rock", and press the picture at 10, −2, on the mast. The rock is outlined, and the panel says "Rock at 10, −2". Press the Delete key.
- Right: the rock goes, and it still says "Par 19". It's the thing that's shown as picked, and README.md says that the Delete key removes that one, and that hazards may overlap anything.
- Seen: the mast is removed, the rock stays, and it says "Par 16". Undo mends it, if the player notices.
- The arrows do it too. Build from First Stretch, press "+ Lantern", and press at 4, 3, just above the parcel: it says "Lantern at 4, 3", but Delete answers "A level has 1 to 4 parcels." That happens after a tap as well. Or add a parcel at 5, −1 and press ↑: the mast moves to 5, 0, and the parcel stays.

**2. A "Discard this draft?" that's left open discards a different, later draft.**
- Input: in tab A, build from First Stretch, add a parcel at −1, 3, press "Discard", and don't answer. In tab B, press "Build a level" and "Save". Then open Humpback there, build from it, and add a parcel at 2, 2. Tab A is now showing First Stretch, with the question still over it. Answer "Discard".
- Right: the Humpback draft is kept. The question was about a draft that has since been saved, and tab A never showed the new one.
- Seen: the Humpback draft is erased, tab B is put out of the workshop, and no Undo brings it back.

**3. After the browser's Back button, one draft's moves are carried into another's first try.**
- Input: in tab A, build from First Stretch, add a parcel at −1, 3, press "Try it", and feed Straight, Up. Go to another address in that tab, such as /icon.svg. In tab B, discard the draft, open Special Delivery, and press "Build a level". In tab A, press the browser's Back, which brings the page back without a reload. Then press "Back to the workshop" and "Try it".
- Right: the old try has ended, and the new draft's has Moves 0. README.md says that discarding or saving the draft in any tab ends a try and forgets its moves, and the ticket says that they're forgotten too.
- Seen: tab A is still trying the discarded draft, and then Special Delivery's try opens with Moves 2. The moves are carried if tab B saves the draft, too. Nothing that's saved is harmed.

### For the owner to decide
These are as README.md describes them, but could cost a player something.
- **Carried moves are lost if a change makes them win early.** Try the draft with the parcel at −1, 3, and feed five Straights. Go back, undo the parcel, and try it: it opens on a win in 4. Go back, put the parcel back, and try it: Moves is 0, though the player never made a winning move. Moves that a change refuses are kept, so should these be?
- **Saving can rename a friend's level without a word.** With "Zoe's" in Your levels from a link, build the same layout from First Stretch and save it. The list now has one level, "First Stretch", and the old name can't be brought back.

### What else was tried, and held
- 220 random drafts against a separate model of the rules: every verdict, and in the 114 that could be tried, the counts, hints, refusals and carried moves. No try changed anything that was saved.
- Links with odd or blank names, huge numbers, deep nesting or no way across. A link opened in a new tab, opened twice, and opened while Discard was asking.
- Full storage, which gets a notice and keeps the last draft that fitted. Each saved item cut short, which costs no other item.
- Two tabs deleting one level, or removing the thing that the other had picked. Double presses, a held Enter, keys behind a dialog, and a drag out of the picture.
- Where a second press lands at eight window sizes, and the ticket's case 6.
- A level with 15,000 positions, where no step took over 0.2 seconds, and 1,200 moves carried on it. A par of 46 at 360 by 640. A list of 121 large levels, which opened in 0.8 seconds and had every par in 8.

## 2027-01-09, a second review, at 821d91d
The code is as it was, so the three bugs above are still open. Each case here was seen in the released page, in Chromium, starting with nothing saved.

### Bugs, worst first
**4. When two links load at the same time, one of the levels is lost without a word.**
- Input: get the links of two different levels, "Ann" and "Ben", and put them on another site's page. In a browser with nothing saved, middle-click one and then, a second later, the other. The game's script takes two seconds to arrive, as on a first visit over a slow connection.
- Right: each tab opens its level, and Your levels has both. README.md says that opening a link adds the level and opens it, and that taking one changes no layout in the list.
- Seen, 5 times in 5: one tab has its level, and the other shows First Stretch with no message. Your levels has only one of the two. The link has gone from that tab's address, so a reload doesn't bring the level back, and the player has to find the link again.
- It needs no slow connection if the tabs open together, as a folder of bookmarks does. Two small levels lost one in 4 runs of 5, and four levels lost at least one in every run. With large levels, it happened with the tabs opened a quarter of a second apart, but never at half a second.

**5. In a small window that's wider than it's tall, there's no picture.**
- Input: open the page at 360 by 320, which is half of a phone's split screen. A 1280 by 720 window that's zoomed to 400% has the same trouble, at 320 by 180. Both were tried by setting the window's size.
- Right: the bridge can be seen, even if that takes scrolling. At 360 by 361 it's 360 wide.
- Seen: the picture's width is 0, and no scrolling reaches it. The buttons still feed a bridge that can't be seen, and the workshop has no picture at 360 by 320 either. At 412 by 400 it's 52 pixels wide.

### For the owner to decide
- **One move in a forgotten tab replaces a long attempt.** Open Last Post in two tabs, play 18 of its 19 moves in one, and close that one. The other still shows Moves 0, and one move there leaves "1 move in", with no way back to the 18. README.md says that the last change wins. Should a tab that's behind catch up, or say so?
- **A "Delete?" that's left open takes a level that has been saved since.** Leave "Delete “Detour”?" unanswered. In another tab, build from Detour, name it "Keep" and save. The question still names Detour, and "Delete" removes Keep. They're one level by their layout, but it's worth settling along with bug 2.
- **One damaged best costs every star.** With one of three saved bests changed by hand to `"x"`, the list says "0 of 45 stars", and the next win starts the results afresh. A damaged attempt or level costs no other.
- **A name that's rubbed out leaves its first letter.** Backspace over all of "Hello", press "Leave", and come back: the draft is called "H", and can be saved so.

### What else was tried, and held
- Sketches on 168 random levels from links, after random moves, against a separate model: the par, and for 1,913 shapes their count, order, bends already in, and whether they're blocked or can't be made. No first pick took over 0.1 seconds.
- 5,600 random steps in pairs of tabs, mixing presses, keys in the middle of a drag, a second finger, resizing and reloads. There was no error.
- Back to a page whose draft, picked thing, level or results another tab had changed. A frozen tab whose draft was discarded. Back and Forward over a link, a link after a query, and a link to a level that had just been deleted.
- Storage that's blocked, that's cleared while the workshop is open, or that's full at Save.
- The name typed with an input method, past 30 characters, and with the field's own Undo. The workshop's keys while a menu has the focus.
- Double presses on the list's levels, Watch, "Back to my attempt" and "Next level". Phones on their sides, down to 568 by 320, and forced colors.
