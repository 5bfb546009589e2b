# The Caterpillar Bridge

The Caterpillar Bridge is a puzzle in a web page. A jointed footbridge curls like a caterpillar, and you only ever set its first hinge: up, straight or down. Each move passes every other bend one hinge outward, and swings the whole span. You hook the parcels with the tip, and then rest the tip on the far landing, in as few moves as you can.

There are fifteen levels. The workshop is for making more: it tells you whether your level can be won and in how few moves, lets you try it, and gives you a link to send to a friend.

## Run it
Run this in the project's folder, and open http://127.0.0.1:8080.

    stet run --watch

The page opens on the first level, First Stretch. Press **Straight** four times, or press the → key four times. The second press hooks the parcel, and the fourth lays the bridge across. You earn three stars, and the page says:

> Across in 4 moves. It can't be done in fewer!

To make a level, press "Levels" and then "Build a level".

`stet prove` proves the claims, `stet test` runs the tests, and `stet release` writes the site to site/dist. The page is written in Stet, whose pages are experimental, and it has been tried only in Chromium.

## What's proved, and what's only tested
The game itself is proved. Every move passes the bends outward, a move is refused just when the span would touch something, and every level's recording wins it. Hints give a shortest finish, "There's no way across" is never wrong, and the workshop's limits and par are right. Each step that saves a result or a level is proved to leave the others alone.

The page around the game is only tested. That includes what's drawn, what each press or key does, what really reaches the browser's storage, and everything about two tabs.

The proofs have two other limits. They don't show that the searches always end, or never stop on an error. They also take what a move and a win are from winning.stet, so they're only as right as that file is.

## The rules
Each part says which of its rules are proved. All the others are only tested.

### Moves and wins
A bend turns 60°, so every joint rests on a grid of triangles. Only the resting shape counts, and the span may swing past anything. Touching counts as crossing. The water, the banks, the tower, the wire and the hazards are obstacles, and a parcel isn't. A level's par is the length of its recording.

These are proved:
- After a move, the first hinge holds the bend that was fed, and every other hinge holds exactly the bend that its inner neighbor held before.
- The span never rests on itself or on an obstacle's rectangle, at a joint or anywhere between two.
- The water, the banks, the tower and the wire are solid just where the level has them, with the far bank level with the landing. No span is long enough to get around one.
- Until the level is won, a move is refused exactly when its resting shape would touch something. The contact that's reported is a real one, and the game and its count are left as they were.
- A move that's made adds one to the count, and collects a parcel just when the tip rests on it. A level is won just when every parcel is collected and the tip is on the landing.
- The span and the parcels are always just where the counted moves lead from the start. Undo brings back the game from before the last move or Restart, for up to 1,000 steps.
- Each of the fifteen levels' recordings wins it, with no move refused and none left over.
- Par earns three stars, up to half as many moves again (rounded up) earns two, and any other win earns one.

These are only tested:
- You feed a bend with the three buttons, or with ↑, → and ↓. Undo is ←, Restart is R, Hint is H, and Watch, which plays the recording, is W. Hints are free, and a recording earns nothing.
- Par can't be beaten on any of the fifteen.
- Each hazard's drawing reaches to the ends of its rectangle. Of several contacts, the one nearest the base is marked.
- After a win, "Next level" or the button in its place takes no press for 0.7 seconds, so that one press too many doesn't skip the result.

### Hints, dead ends and sketches
Picking a parcel or the landing sketches a shape that reaches it, with the bends to feed.

These are proved:
- The search behind a hint finds moves that win, and no fewer would. It finds none just when the level can't be won, and the quicker search behind "There's no way across" is never wrong about that either.
- A sketch's shapes belong to the open level, and all reach its target. None that can be made from the level's start is left out. Picking and rubbing out change nothing but the sketch.
- A sketch says to feed its bends just when they're all allowed and make its shape, and then no fewer moves make it. It says that a shape is blocked only if it takes more moves than the span has hinges, and that it can't be made just when no allowed moves make it. That goes by the shapes alone, even if the level would be won on the way.
- When a target is first picked, the shapes that can be fed straight away come first, quickest first, and those that can't be made are last. Picking it again goes to the next shape. Neither that nor a move sorts them afresh, so a shape's number never changes under the player.

These are only tested:
- Every target has a shape to sketch. Only a shape that can be fed straight away marks its next bend.
- As soon as the level can't be won, the message says that there's no way across. The move still counts, and Undo backs out of it. A refusal, the recording and every move being refused have their own messages, which come first, though Hint still says that there's no way across.
- Both kinds of dead end stand out by a warning sign, bold type and a border. A refusal is plain red.
- Dotted lines show where each allowed move leads. Their end beads, and a sketch's numbers, are drawn over the caterpillar, and a bead that would cover a joint sits just beside it.

### Bests and attempts
The browser keeps your best result and one attempt for each level.

These are proved:
- The step that saves a best takes only an attempt that's won. It never worsens that level's best, or changes another's.
- The step that saves an attempt changes no other level's. It's reached only by a move, Undo or Restart, or by taking over an older page's attempt.
- Opening a level plays its saved moves again, up to the first that the rules don't allow. Undo takes them back one at a time, and there's no sketch. If those moves win, the level opens at its start.
- No two of the fifteen share a best or an attempt, and none shares them with one of your levels.

These are only tested:
- Every move, Undo and Restart is saved, in whichever tab it's made. A level opens with no hint or contact mark, and a dead end is announced. Picking the level that's already open changes nothing.
- The list marks each level that would open part-way, as in "9 moves in". It counts the saved attempt, even on the open level, where another tab may have moved on.
- Each tab keeps the attempt that it's showing through a reload, even a win, whatever other tabs do. A new tab opens on the attempt that was last played or opened. So does a reloaded tab that opened with nothing saved, and hasn't yet made a move or opened a level.
- An attempt that can't be read opens at the start. A damaged attempt costs no stars, and no other level's attempt.
- A damaged best loses every level's best, and the next win starts the stars afresh.
- An attempt that was saved before each level kept its own becomes its level's. If two tabs had one for the same level, the later is kept.

### The workshop
A level has:
- a name of 1 to 30 Unicode code points, which isn't only spaces of any width, and one of the three skies;
- 3 to 7 hinges, each with its starting bend;
- water at row −6 to −2, and the wire at row 4 to 7;
- a landing at column 4 to 14, and 1 to 4 parcels, each on its own point of the grid of triangles;
- up to six hazards, which are masts, rocks, lanterns and airships, and may overlap anything.

Each thing's place is strictly between the water and the wire, and from column −5 (0 for a mast or rock) to the landing's.

These are proved:
- Every draft, and every level that's built, linked or read from storage, keeps to those limits. A change is made just when its result does.
- A new thing is on a point that the limits allow, where there's nothing else. A new hazard is clear of the starting span if any such point would be.
- The verdict is the first of these that applies. The span starts touching something, at a real contact. The tip can never get to some parcels or the landing, and just those are named (starting there doesn't count). There's no way across. Otherwise it's the par, which is the fewest moves that win.
- The step that writes the draft is reached only by starting, changing, undoing, saving or discarding it.

These are only tested:
- "Build a level" starts a draft as a copy of the open level. It returns to that draft, in any tab and after a reload, until the draft is saved or discarded. "Leave" goes back to the game and keeps it.
- Each change asks for the right thing, and the draft's things become the right parcels and obstacles. The page says why a change was refused, and marks what the verdict names. Only a draft with a par can be tried or saved.
- There's always a free point for a new thing, and the next press on the picture says where it goes. You drag a thing to move it, or pick it and use the arrow keys or buttons. The Delete key or the bin removes it.
- Those keys act on the thing that's shown as picked, whatever it overlaps. On a thing that Tab has gone to, they pick that one first. Otherwise they do nothing while nothing is picked.
- The name's field may be blank on the way to another name, but the draft can't be tried or saved meanwhile. Leaving with it blank keeps the last name that wasn't, which may be just a first letter.
- Undo takes back one change, until the page is reloaded or another tab changes the draft. Adding a thing and placing it is one change, and so is a run of arrow presses on one thing, or of typing in the name.

### Trying a draft
"Try it" plays the draft like any level, headed "Trying your draft". "Back to the workshop" stands in for "Levels" and "See all levels", and returns to the draft with its Undo.

These are proved:
- During a try, neither a change nor the workshop's Undo writes the draft. The steps that save a best and an attempt never take a try's.
- Moves that are carried on from the last try stop at the first that the draft now refuses, and Undo takes them back one at a time.

These are only tested:
- No control of a try saves, discards or starts anything. A win shows its stars, and no best. Even if the same layout is one of your levels, a try doesn't use that level's name, best or attempt.
- A try keeps to the draft as it was when "Try it" was pressed, whatever another tab changes.
- The level that was open waits with its moves, its Undo and its sketch, though not a hint or a contact mark. "Leave", or a reload, returns to it.
- The next try carries on from the moves that were made. If one is now refused, its contact is marked, and the rest are kept until the next move, Undo or Restart, so they come back if the draft is mended first.
- If those moves now win, the try opens on that win. After a try that was left on a win, the next begins at the start.
- The moves belong to the tab, and outlast "Leave". A reload forgets them, and so does saving or discarding the draft in any tab, which also ends a try. Opening a link ends one too.

### Your levels, and links
Saving a draft adds it to "Your levels", and opens it. "Share" gives a link that does the same for whoever opens it. Each level is saved by itself, as an entry, so that no tab's write can lose another's level.

These are proved:
- Your levels are told apart by their layouts, which are everything but the name and sky, in whatever order things were placed.
- One of your levels, or a draft, can be played just when it can be won. Its recording is then a shortest win.
- A link reads back as the very same name, sky and layout.
- The steps that add a level are reached only by Save and by a link. Each works out at most one entry, and writing that loses no other level. A new layout goes at the end of the list, unless a saved place has been forged to be the largest number that there is.
- If the layout is already there, Save changes just that level's name and sky, and a link writes nothing.
- Every entry that can be read is in the list, whatever else is damaged.
- The steps that remove a level, a best or an attempt are reached only by Delete, after a yes, and after a check of that same level has passed. Removing a best, an attempt or a level of an older page's list leaves every other's.

These are only tested:
- The page writes that entry under the level's own key, and reads it back. Delete removes that level, with its best and its attempt, and no other. Each tab that had it open goes to First Stretch.
- Your levels play like any others, but their stars don't count toward the 45, and winning one offers "See all levels".
- Neither the storage nor a link holds a par or a recording, and a link has none of your results. The list finds each par once a visit. A level that can't be read, is past the limits or can't be won isn't listed.
- Levels that an older page saved in one list are read from there, and come first.
- If the browser has no room for a level, the page says so, lists it for that visit, and saves it with the next level that's saved or deleted. If it came from Save, its draft is kept.
- A link to a layout that's already there opens that level, with its own name, best and attempt. A link acts once, and leaves any draft as it is.
- Whatever follows a `#` in the address is taken for a link. One that's cut short, altered, past the limits or can't be won gets "This link isn't a level that can be played.", and changes nothing.

### Questions, and other tabs
These are only tested:
- "Discard" and "Delete" ask first. An unanswered question closes, and removes nothing, once another tab saves or discards that draft, or renames or deletes that level. A change to the same draft, or to the level's sky alone, leaves it standing.
- A tab that was away or frozen closes its question, ends its try and forgets that try's moves just as if it had been there, even if the new draft or level looks like the old. A press in the workshop does nothing if the tab turns out to have missed a change to the draft.
- A tab that's away while its level is deleted and added again stays on that level, with its moves.
- Links that load at the same moment each open their own level, and the list gets them all, in any order. None undoes another tab's deletion or renaming.

### Small windows
These are only tested:
- At 360 by 640, a sketch's bends and its whole instruction are in view, with the picture and the feed buttons.
- In any window of 320 by 180 or more, the picture is at least 200 by 150 and shows the whole crossing, in the game and the workshop. It and every button can be reached, by scrolling down if need be, and never sideways.

## The code
The code is in site/src. A file's own styles and tests, if it has any, are beside it under the same name.

| Files | What they have |
|-|-|
| span, contact, game, level, levels, records | The rules and their claims |
| winning, clearance | What a move and a win are, and the proof that checking grid points finds every contact |
| solver, chart, shapes | The searches behind hints, dead ends and sketches |
| attempt, places | A level's game with its Undo and sketch, and where each level opens |
| design, changes, verdict, playable | A player's level and its limits, the changes to it, what the workshop says of it, and its par |
| session, trying, progress | The attempt on the screen, a try's life, and the saved bests and attempts |
| replay, chalk, motion, sound, commands | The recording, the sketch that shows, the swing, the sound and the keys |
| yours, shelf | Your levels, and their order |
| entries, older_list | How they're saved today, and how an older page saved them |
| link, share | A link's text, and giving and taking one |
| draft, editor | The draft's life in every tab, and the changes that a player makes |
| undoing, complaints, picking, carry | The workshop's Undo, its refusals and blank name, the pick with its focus, and a drag |
| questions | The Discard and Delete questions |
| app, status, controls, plan, result, picker, help | The page with its claims about saving, the panel and the dialogs |
| workshop, board | The workshop's panel and picture |
| stage, backdrop, gorge, hazards, caterpillar, bead, post, snail, ghosts | The game's picture, where ghosts has the previews |
| spot, swing | Positions in the picture, at rest and during a swing |
| proofs/ | Lemmas for solver, chart and shelf |
| ../layouts.css | The compact, stacked and low layouts, each with its condition |

What the tests share is in site/src/testing.

| Files | What they have |
|-|-|
| helpers, devices, saved | A page's steps and readings, a mouse or a finger, and the browser's storage with both forms of Your levels |
| samples | Detour and other designs |
| model | A span worked out by trigonometry, which every shape on every level is compared with in contact.tests, and random moves in game.tests |
| survey | A plain survey of the game, which the searches and the verdict are compared with |

Random sessions are compared with models in session.tests, progress.tests, yours.tests, entries.tests, questions.tests, trying.tests and picking.tests. The window sizes are in app.tests. The spec functions, the models and the survey repeat the code on purpose, so keep each apart from what it checks.

The verdict's speed, five tabs racing, the browser's Back button and a frozen tab were tried by hand, and the artwork was matched by eye. Nothing checks what the sound is like.

To add a level, add it to levels.stet, within the workshop's limits. The proof fails unless its recording completes it, and a test fails unless that recording is a shortest one. Results and attempts are saved under its name, so don't rename one. A player's level is saved and linked by its layout's JSON, so don't change how that's written.

The page uses Stet's look, dialog, shortcuts, tooltips, icons and toasts, and its undo for the draft. A refusal isn't a toast, since its message has to stay for as long as its mark does. The game doesn't use undo, since a claim can't see the games that its history holds. Your levels don't use `storage.records`, which loads too late for a link or a bookmark. The workshop leaves out sortable, which orders lists, and zoomable and gestures, where a drag or an arrow key pans the picture and here has to move a thing.
