# The Caterpillar Bridge

A puzzle in a web page. A jointed footbridge curls like a caterpillar, and you only ever set its first hinge: up, straight or down. Each move passes every other bend one hinge outward, and swings the whole span. Hook the parcels with the tip, then rest the tip on the far landing, so that the snail can cross with the post. There are fifteen levels, and a workshop where players make more for each other.

    stet run --watch    # serves it at http://127.0.0.1:8080
    stet release        # writes the site to site/dist

It's written in Stet, whose pages are experimental. It has been tried only in Chromium.

## How to play
- Feed a bend with the three buttons, or with ↑, → and ↓. Undo is ←.
- Dotted lines show where each allowed move leads. Their end beads, and a sketch's numbers, are drawn over the caterpillar. A bead that would cover one of its joints sits just beside it.
- Pick a parcel or the landing to sketch a shape that reaches it, with the bends to feed. Pick it again for its next shape.
- A sketch says that it's blocked if other moves have to come first, and that it can't be made if no allowed moves lead to its shape. That goes by the shapes alone, even if the level would be won on the way. The shapes that can't be made are listed last. The order is set when a target is first picked. Neither later moves nor picking it again sorts it afresh, so a shape's number never changes under the player.
- Only a shape that can be fed straight away marks its next bend.
- At 360 by 640, a sketch's bends and its whole instruction are in view, with the picture and the feed buttons.
- In any window of 320 by 180 or more, the picture is at least 200 by 150 and shows the whole crossing, in the game and the workshop. It and every button can be reached, by scrolling down if need be, and never sideways.
- As soon as the level can't be won, the message says that there's no way across. The move still counts, and Undo backs out of it. A refusal, the recording and every move being refused have their own messages, which come first. Hint says that there's no way across even when every move is refused.
- "There's no way across" and "Every move from here is refused" stand out by a warning sign, bold type and a border. A refusal is plain red.
- Hint (H) gives the next move of a shortest finish, and Watch (W) plays the level's recording. Hints are free, and a recording earns nothing.
- Par earns three stars, up to half as many moves again (rounded up) earns two, and any other win earns one.
- After a win, "Next level" or the button in its place takes no press for 0.7 seconds, so that one press too many doesn't skip the result.

## The workshop
"Build a level", in the list, starts a draft as a copy of the open level. It returns to that draft, in any tab and after a reload, until the draft is saved or discarded. "Leave" goes back to the game and keeps it, and "Discard" asks first.

A level has:
- a name of 1 to 30 characters, not blank, and one of the three skies. A character is a Unicode code point, and a name of only spaces, of any width, is blank;
- 3 to 7 hinges, each with its starting bend;
- water at row −6 to −2, and the wire at row 4 to 7;
- a landing at column 4 to 14, and 1 to 4 parcels, each on its own point of the grid of triangles. So a parcel can't be on the landing;
- up to six masts, rocks, lanterns and airships in all. They may overlap anything, and each other.

Each thing's place is strictly between the water and the wire, and from column −5 (0 for a mast or rock) to the landing's. A change that would break a limit isn't made, and the page says why.

- The name's field may be blank on the way to another name, but the draft can't be tried or saved meanwhile. Leaving with it blank keeps the last name that wasn't, which may be just a first letter.
- A new thing appears on a free point. A hazard appears clear of the starting span, if any free point allows that. The next press on the picture says where it goes. Drag a thing to move it, or pick it and use the arrow keys or buttons. The Delete key or the bin removes it.
- The arrow keys and the Delete key act on the thing that's shown as picked, whatever it overlaps. On a thing that Tab has gone to, they pick that one first. Otherwise they do nothing while nothing is picked.
- Undo takes back one change, until the page is reloaded or another tab changes the draft. Adding a thing and placing it is one change, and so is a run of arrow presses on one thing, or of typing in the name.
- After each change, the verdict is the first of these that applies: the span starts touching something, with the contact marked; the tip can never get to a parcel or the landing, with each of those marked (starting there doesn't count); there's no way across; or the par. Only a draft with a par can be tried or saved.
- Saving adds it to the end of "Your levels", and opens it. It plays like any other level, and its recording is a shortest win. Its stars don't count toward the 45, and winning it offers "See all levels".
- Your levels are told apart by their layouts: everything but the name and sky, in whatever order things were placed. Saving a layout that's already there changes just its name and sky.
- "Delete" asks first, and removes a level with its best and its attempt. Each tab that had it open goes to First Stretch. A tab that's away while its level is deleted and added again stays on that level, with its moves.
- An unanswered "Discard" or "Delete" closes, and removes nothing, once another tab saves or discards that draft, or renames or deletes that level. A change to the same draft, or to the level's sky alone, leaves it standing.
- A tab that was away or frozen closes its question, ends its try and forgets its moves just as if it had been there, even if the new draft or level looks like the old. A press in the workshop does nothing if the tab turns out to have missed a change to the draft.
- "Share" gives a link, which carries the level and no par, solution or result. Opening it adds the level and opens it. If its layout is already there, that one opens, with its own name, best and attempt. A link acts once, and leaves any draft as it is.
- Links that load at the same moment each open their own level, and the list gets them all, in any order. A level that a link has added stays until it's deleted.
- A link that's cut short, altered, past the limits or can't be won gets "This link isn't a level that can be played.", and changes nothing. Whatever follows a `#` in the address is taken for a link.

### Trying a draft
"Try it" plays the draft like any level, headed "Trying your draft". "Back to the workshop" stands in for "Levels" and "See all levels", and returns to the draft with its Undo.
- Trying a draft never changes it, and adds nothing to Your levels. A win shows its stars, and they aren't kept. Even if the same layout is one of your levels, a try neither uses nor changes that level's name, best or attempt.
- The level that was open waits with its moves, its Undo and its sketch, though not a hint or a contact mark. "Leave", or a reload during a try, returns to it.
- The next try carries on from the moves that were made, played again on the draft as it now is. Undo takes them back one at a time.
- If one of those moves is now refused, the try stops before it and marks the contact. The rest are kept until the next move, Undo or Restart, so they come back if the draft is mended first.
- If those moves now win, the try opens on that win. After a try that was left on a win, the next begins at the start.
- The moves belong to the tab. They outlast "Leave", and are forgotten when the page is reloaded, or when any tab saves or discards the draft. Saving or discarding it in another tab also ends a try, and so does opening a link.
- A try keeps to the draft as it was when "Try it" was pressed, whatever another tab changes.

## What's saved
The browser keeps your best results, one attempt for each level, your levels and the draft.
- A level's saved attempt is the one last changed by a move, Undo or Restart, in any tab. Nothing else changes it, short of deleting the level, and nothing that's done on one level changes another's.
- Opening a level, from the list or by "Next level", takes up its saved attempt, just where its counted moves lead from the start. It's as after a reload: Undo takes those moves back one at a time, a dead end is announced, and there's no sketch, hint or contact mark.
- If the saved attempt is won, the level opens at its start, and the best result stays. Reloading on a win still shows the win.
- The list marks each level that would open part-way, as in "9 moves in". The mark counts the saved attempt, even on the level that's open, where another tab may have moved on. Picking the level that's already open changes nothing.
- Each tab keeps the attempt that it's showing through a reload, whatever other tabs do. A new tab opens on the attempt that was last played or opened. So does a reloaded tab that opened with nothing saved, and hasn't yet made a move or opened a level.
- A damaged attempt stops before its first move that the rules don't allow, or opens at the start if it can't be read. It costs no stars, and no other level's attempt.
- A damaged best resets the stars. Every level's best is lost with it, and the next win starts them afresh.
- An attempt that was saved before each level kept its own becomes its level's. If two tabs had one for the same level, the later is kept.
- Each of your levels is saved by itself, so that no tab's write can lose another's level. Those that an older page saved in one list are read from there, and come first.
- If the browser has no room for a level, the page says so, and lists it for that visit. If it came from Save, its draft is kept.
- No par or recording is saved, so each is worked out from the layout. One of your levels that can't be read, is past the limits or can't be won isn't listed, and costs no other.

## The rules, and how each is kept
A bend turns 60°, so every joint rests on a grid of triangles and the rules use only whole numbers. Only the resting shape counts: the span may swing past anything. Touching counts as crossing. The water, the banks, the tower and the wire are obstacles, and a parcel isn't. A refused move isn't counted.

**Proved**, by `stet prove`:

Moves and wins:
- After a move, the first hinge holds the bend that was fed, and every other hinge holds exactly the bend that its inner neighbor held before. Up and Down are real 60° turns.
- The span never rests on itself or on an obstacle's rectangle. That holds all along each segment, and not just at the joints.
- The water, the banks, the tower and the wire are solid just where the level has them, with the far bank level with the landing. No span is long enough to get around one.
- Until the level is won, a move is refused exactly when its resting shape would touch something. The contact that's reported is a point where it does touch, and the game is left as it was.
- A move that's made adds one to the count, and collects a parcel just when the tip rests on it. A level is won just when every parcel is collected and the tip is on the landing.
- The span and the parcels are always just where the counted moves lead from the level's start. Undo brings back the game from before the last move or Restart, for up to 1,000 steps.
- Each of the fifteen levels' recordings wins it, with no move refused and none left over. The build establishes this by playing them all.

Hints and sketches:
- The search behind a hint finds moves that win, and no fewer would. It finds none just when the level can't be won. The quicker search behind "There's no way across" is never wrong about that either.
- A sketch's shapes belong to the open level, and all reach its target. None that can be made from the level's start is left out. Picking again goes to the next one. Picking and rubbing out change nothing but the sketch.
- A sketch says to feed its bends just when they're all allowed and make its shape, and then no fewer moves make it. It says that a shape is blocked only if it takes more moves than the span has hinges, and that it can't be made just when no moves make it.
- When a target is first picked, the shapes that can be fed straight away come first, quickest first, and those that can't be made are last.

Attempts and stars:
- Opening a level plays its saved moves again, up to the first that the rules don't allow. So a game that wasn't won comes back with the same span, parcels and count, and one that was won opens at the start. Undo takes those moves back one at a time, and there's no sketch.
- Saving one level's moves changes no other's. The step that saves them is reached only by a move, Undo, Restart, or taking over an older page's attempt.
- The step that saves a win takes only an attempt that's won. It never worsens that level's best or changes another's. The stars are as described above, and fewer moves never earn fewer.
- No two of the fifteen share a best or an attempt, and none shares them with one of your levels. Two of yours would share them just when their layouts are the same but for the order of things.

The workshop and your levels:
- Every draft, and every level that's built, linked or read from storage, is within the workshop's limits. A change is made just when its result keeps to them all.
- A new thing is on a point that the limits allow, where there's nothing else. A new hazard is clear of the starting span if any such point would be. That there's always a free point is only tested.
- The verdict is the first that applies. Its contact is a real one, it marks just the targets that no allowed moves bring the tip to, and its par is the fewest moves that win.
- One of your levels, or a draft, can be played just when it can be won. Its recording then completes it, and no win is shorter than its par.
- What's written in a link reads back as the very same name, sky and layout.
- The list that Save or a link works out changes no layout, and no other level's name or sky. A new layout goes at the end. The steps that add a level are reached only by Save and by a link. That storage then holds just that list, in that order, is only tested.
- Every level that's saved by itself and can be read is in the list that's put together from them, whatever else is damaged.
- Removing a best, an attempt or a level of an older page's list leaves every other's. That removing a level that's saved by itself does so is only tested. The steps that remove any of them are reached only by Delete, after a yes, and after a check of that same level has passed. That the check notices a renaming or a deletion is only tested.

Trying a draft:
- Moves that are carried on stop at the first that the rules don't allow, and Undo takes them back one at a time.
- The steps that save a win and an attempt never take a try's.
- The step that writes the draft is reached only by starting, changing, undoing, saving or discarding it. During a try, a change or the workshop's Undo never reaches it.

**Where the proofs stop:**
- They don't cover the controls or what's drawn. That a press or a key takes the right step, on the right level or thing, and that the page shows its answer, is only tested.
- The rules on saving are proved of the steps that they name. That the browser's storage is changed in no other way isn't proved, and nor is anything about two tabs. So "trying a draft never changes it, and adds nothing to Your levels" rests partly on tests.
- That the searches always end, and never stop on an error, isn't proved.
- winning.stet says what a move and a win are, and the claims about the game and the searches are only as right as it is. The tests' model and survey don't use it.

**Only tested:**
- That par can't be beaten on the fifteen. A test runs the proved search on each.
- That a draft's things become the right parcels and obstacles, that each change asks for the right thing, and which reason a refusal gives.
- That a link which is cut short or altered is refused, and that a link acts once.
- That the page gives each saved or deleted level's own key to the proved functions. A test has two tabs build, link, play and delete levels at random, and compares the list with a model.
- That links which load together lose no level, and undo no other tab's deletion or renaming. The tests give each tab its own copy of the storage, and merge their writes in any order. Five tabs were also raced by hand in Chromium.
- That a question or a try ends just when its draft or level does. Tests compare that with a model, for a tab that's there, one that was away, and one that answers before it has heard. The browser's real Back button and a frozen tab were tried by hand.
- The workshop's Undo, keys, mouse and touch, that the draft is kept, and that Discard asks first. A test places, drags, tabs and lets go at random, and sees that each key reaches only the thing that's shown.
- The picture's least size, and that every control is in reach, in 80 window sizes from 320 by 180 up.
- Which moves a try carries on from and when they're forgotten, that the open level keeps its attempt, and that no control of a try saves, discards or starts anything. A test tunes and tries a draft at random, compares each try with a model, and sees that nothing saved has changed.
- The size of each kind of hazard, that every target has a shape to sketch, and that of several contacts the one nearest the base is reported.
- That every move, Undo and Restart is saved, and a refused move isn't. Reading what was saved is only tested too, whether it's whole, damaged or an older page's.
- What the page shows and does: the drawn span, the contact's mark, the counts, the messages and their looks, a sketch's next bend, the list's marks, the recording, saving, the keys and the layouts. One test follows long mixed sessions with a model, and sees that no hint, mark or sketch outstays its position or level. Others have two tabs take turns, and see that no stray press leaves the level.

The proved rules are tested too. Every shape on every level is compared with a model that uses trigonometry, and has its own banks, water, tower and wire. The searches are compared with a plain survey of the game at every position of every level, except that hints on Last Post are tried at one in twenty. The verdict is compared with that survey on 1,500 random drafts.

The verdict's speed was measured by hand. The largest level that a random search found, with some 16,000 positions, takes about 0.15 seconds, and under one with the processor slowed six times. Going back to the workshop and trying again takes about 0.3 seconds in all, on Last Post without its hazards. The list finds each of your levels' pars once a visit, and shows them as they come.

A test sees that each hazard's drawing reaches to the ends of its rectangle. Beyond that, the artwork was matched to the obstacles by eye. The sound is run in a test, but nothing checks what it sounds like.

## The code
It's all in site/src. A file's styles and tests are beside it, under the same name.

| Files | What they have |
|-|-|
| span, contact, game, level, levels, records | The rules and their claims |
| winning | What a move and a win are, for the claims alone |
| clearance | The proof that checking grid points finds every contact, and no false one |
| solver, chart, shapes | The searches behind hints, dead ends and sketches, with their lemmas in site/src/proofs |
| design, changes, verdict | A player's level and its limits, the changes to a draft, and what the workshop says of it |
| playable, shelf, link | A level with its par, the list of your levels, and a link's text |
| attempt | The level that's open, with its game, history and sketch |
| places | Each level's saved attempt, and where a level opens |
| session, replay, chalk, motion, progress, sound, commands, yours, entries, draft, carry | The page's state |
| spot, swing | Positions in the picture, at rest and during a swing |
| stage, backdrop, gorge, hazards, caterpillar, bead, post, snail, ghosts | The picture |
| app, status, controls, plan, result, picker, help, share | The panel and the dialogs |
| workshop, board | The workshop's panel and picture |

To add a level, add it to levels.stet. The proof fails unless its recording completes it, and a test fails unless that recording is a shortest one. Results and attempts are saved under its name, so don't rename one. It has to be within the workshop's limits too, so that it can be copied. A player's level is saved and linked by its layout's JSON, so don't change how that's written.

The page uses Stet's look, dialog, shortcuts, tooltips and icons, with toasts for a bad link or a level that there's no room for, and undo for the draft. A refusal isn't a toast, since its message has to stay for as long as its mark does. The game doesn't use undo, since a claim can't see the games that its history holds. Your levels don't use `storage.records`, which loads only after the page has opened, and so too late for a link or a bookmark. The workshop leaves out sortable, which orders lists, and zoomable and gestures, where a drag or an arrow key pans the picture and here has to move a thing.
