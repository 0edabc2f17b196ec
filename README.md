# The Leaking Rooftop Pool

This is a puzzle on a web page, for people who like practical riddles. The paddling pool on the roof has holes too small to see, and every liter that it loses ends up in the living room below. You find the holes by filling and tilting the pool and watching it drain, and then you patch them, with as little water and as few fills as you can.

## How to play

The game is written in Stet, whose pages are experimental, and it has been tried only in Chromium. With Stet and Node 22.15 or later, this command serves it at http://127.0.0.1:8080:

    stet run --watch

You can play by mouse, touch or keyboard.

1. **Fill and tilt.** Choose a depth, put up to three bricks under one side, and run a test fill. The sides are numbered like a clock.
2. **Read the bends.** The graph of the falling level bends as the surface passes each hole. Click a bend to mark it, which draws that waterline on a map of the wall. The line's tag is the leak that stopped there, in liters an hour.
3. **Patch the wall.** A hole's lines from different tilts meet at the hole. Click there to stick on a patch, or try a guess in chalk first. When every patch is on, try the final fill.

### A worked game

1. Open <http://127.0.0.1:8080/?job=skewers&pool=2> in a new tab. This pool has two holes, and its targets are 650 L and 5 fills.
2. Click "Run a test fill", and let it drain. It loses 300 L. Click the bend at 20 cm, and the one at 10 cm where the curve goes flat. The wall gets two level lines, tagged 50 and 35, so you know each hole's height and size.
3. Set the depth to 23 cm, which still covers both holes. Click "1 brick", set the side to 6 o'clock, and run a test fill. It loses 114 L. Click its bends, at 20.9 cm and 14.1 cm. Each new line crosses the level line of the same tag in two places.
4. Set the side to 9 o'clock, and run a test fill. It loses 111 L. Click its bends, at 20.6 cm and 14.4 cm.
5. Three lines now meet in two places. Move the pointer until the wall says "1:40, 20 cm up · 3 lines: 50, 50, 50", and click to patch that hole. Do the same where it says "7:40, 10 cm up · 3 lines: 35, 35, 35".
6. Click "Try the final fill". The page says "It holds!" You lost 525 L in 4 fills, so the skewers get all 3 stars.

## What is proved, and what is only tested

The proofs are about the code for the rules, most of which is in site/src/rules. That the page uses that code rightly, and shows and saves its answers, is only tested. A fill is proved to end without a panic, and the other proofs cover every call that returns. Any index, range or overflow that isn't proved is checked at run time.

### Proved

- **A hole leaks only while it's under water and has no patch.** The level falls only while such a hole is below it, and stops only when none is. Each millimeter takes as long as its water needs to leak, rounded down to a millisecond.
- **The bends are the holes.** A fill has one bend at each level where the falling surface met an open hole, and no other. A bend's size is the sum of the leaks that stopped there.
- **All lost water is counted.** At each millimeter, and in whole liters at each moment of the playback, what was poured equals what's in the pool, what slopped over and what has leaked. Nothing has leaked at the start, and nothing slops over unless the water reaches the rim. Each fill loses exactly what was poured and is no longer there. The running total is the earlier fills' loss plus this one's so far. It never falls, and it ends at the game's total.
- **The bends can be separated.** Every pool has an allowed tilt at which a full, unpatched pool shows a bend for each hole, at least 2 cm from the others.
- **A patch holds where one hole's own lines meet,** if they come from enough tilts, and the hole and the patch are at whole centimeters of height.
- **There are exactly as many patches as holes,** counting the spare ones. Each has just the reach given below, and none can cover two holes.
- **A final fill seals the pool if and only if every hole is covered.**
- **A move changes only what it's about.** Handling a patch or a guess changes just that piece, so it never changes a hole, a fill, the water lost or a star. Running a fill adds just that fill, and giving up changes only the outcome. No move changes a game that's over. Between fills, a new guess is refused only if the game is over or the chalk has run out.
- **Chalk never denies the truth.** A guess at a hole's own spot and size is never ruled out, whatever is marked. If the guesses are exactly the holes, in any order, each dashed curve is the real curve, and the forecast is the real loss. They also explain every line of a played-back fill, once all its bends are marked.
- **Chalk gives nothing away.** Two games with the same moves, whose played-back fills look the same, get the same forecast, wherever their holes are. They also give the same facts to the explained lines, the ruling out and the dashed curves, which are given no others.
- **A guess belongs to the right one of the lines that fit it.** Which lines fit it, and whether it counts, are only tested.
- **"Patch my guesses" patches only guesses that need it, and misses none while a patch is spare.** Its count is right, but its order is only tested. It changes nothing else, and gives two games that have looked the same the same patches. If the guesses are exactly the holes, in an unfinished game with no patch on, its patches seal the pool.
- **The stars follow their rule,** and adding a game to the best stars keeps its job's higher score and leaves the other jobs alone.
- **What a tab saves of a game gives back that very game,** with its marks and controls. Saving one pool's game changes no other pool's.
- **Choosing a job asks before it replaces a game that's under way.** That nothing else replaces a game isn't proved.
- **The graph and the wall never keep a key from the browser while Alt, Ctrl or Meta is held.** That's proved of the one function by which both keep keys.

The proofs about saving and explained lines take for granted that only real bends are marked, and those about saving that the pool came from its job and number. The page tests check both after each event.

### Only tested

Take every other rule in this file as only tested. These are the main tests, and how far they go.

- **A tilt lifts the wall, and holds water, as a tipped cylinder does.** The proofs use both. Of the lift, they show only that it's whole at the bricks, nothing opposite them, and never grows farther from them.
- **A flat fill and two tilts a quarter turn apart are enough to place a patch,** and so are four quarter turns. Every side and number of bricks is tried. Telling whose line is whose is tried on sample pools, where after seven fills the lines meet exactly only within reach of a hole.
- **Each of the 500,000 links gives the pool and targets that it always has.** On sample pools, the holes are as the job describes and at whole centimeters, like the map's cursor. Three fills show all their bends within both targets, and the water target allows for the page's bricks.
- **What chalk says of a wrong guess** is compared with a slow model, and its curve and forecast with worked examples. "Patch my guesses" is compared with patching by hand, in order.
- **The tab's saved game is the one on show, and the saved stars are never behind it.** The page tests check that after each event, and a script tries Back, Forward and reloads at random, with the back/forward cache on.
- **The layout is tried at sample sizes.** That's five windows for double presses, 14 widths in four fonts for the still map, and seven windows in three fonts for giving up.
- **What the page shows** is read back and compared with answers worked out by hand, as is the game above. Every piece of advice is tried with every tool. The words on the canvases and most of the scenery have only been looked at.

## The rules

### Holes and fills

- There are five jobs, with one to five holes, and choosing a job draws a new pool. Holes are in the wall, and never in the floor.
- A hole leaks at a steady 20, 35 or 50 liters an hour, however deep it is. A real one slows as the water over it falls, which would blur the bends.
- Choosing a side of a flat pool puts there as many bricks as the water target allows for: two for the thumbtack, and one for every other job. Bricks that the player has chosen stay.
- "Suggest a tilt" sets up a fill in which every hole's bend is separate.
- The level is measured at the deep end. A fill runs until it stops leaking, and what's left goes back in the tank and isn't lost.
- Each fill's account rounds its loss up to whole liters, and the meter rounds the exact total up once. So three fills that each lose 70.6 L show 71 L each, and 212 L in all.

### Lines and advice

- The map counts a line as passing through a spot if it's within 5 mm, or 4 mm with one brick.
- A line's tag moves along the line to keep clear of the others and of the guesses, and is left out if there's no room. The cursor still reads it.
- The advice says to patch while marked lines from enough tilts meet exactly at a spot that has no patch. Different holes' lines can meet by chance where there's no hole, even after three fills. That's part of the puzzle, and the page warns of it.
- While a chalk is chosen, any advice to stick on, move or peel a patch says to choose "Patch" first.

### Patches, guesses and tools

- The wall has four tools: "Patch", and a chalk for each size of hole. Chalk never touches a patch, nor "Patch" a guess. Any chalk handles any guess, which keeps its size.
- Both kinds of piece are put on or taken off by a click, and moved by a drag. That can be done between fills, even after a final fill that leaked, but not during playback or after the game.
- A patch reaches 2 cm up and down, and 20 minutes of the clock each way. It works in test fills too.
- There can be as many guesses as holes. A guess can be picked up from as far away as a patch, and if two are within reach, the cursor takes and reads the nearer.
- The tool never changes by itself during a game. It isn't saved, so every pool opens with "Patch", even after a reload. A tool can be chosen during playback and after the game, when all that it does is fade lines.

### Chalk

Chalk tries an idea without spending water, and it promises nothing. Right guesses may leave a line unexplained until every bend is marked, wrong ones can explain every line, and a guess that isn't ruled out may still be wrong.

A guess *counts* in a fill if it started under water, and none of that fill's patches covered its spot. A line *suits* a size if its tag is that size, alone or plus any 20s, 35s and 50s. A marked line *fits* a guess if it suits the guess and passes through its spot.

- **Explained lines.** In each fill where it counts, a guess belongs to the nearest line that fits it, or the higher on a tie. A line is explained when its guesses add up to exactly its tag, and it then fades and loses its tag. The wall counts the explained lines while there's a guess and a marked line.
- **Unsuited lines.** While a chalk is chosen, a line that doesn't suit it fades too, but keeps a faded tag.
- **Ruled out.** A fill that has been played back, and has no unmarked bend, rules out any guess that counts in it and belongs to none of its lines. The guess is struck through, with the first such fill's number. It still counts everywhere else.
- **The dashed curve.** While there's a guess, each played-back graph also shows what that fill would have done, with its own patches, if the guesses were the only holes. The axes cut this curve off, and its bends can't be marked.
- **The forecast.** While there's a guess, the controls say what the test fill as set would lose if the guesses were the only holes, with the patches that are on now.

### Patch my guesses

- This button sticks a patch exactly on each guess that isn't ruled out and that no patch covers, until the spare patches run out. It goes only by what the player has seen, so it patches a wrong guess like a right one.
- It takes the guesses in the order that they were chalked, which dragging doesn't change. A guess that an earlier one's new patch covers gets none of its own.
- Patches that are already on stay where they are. The new ones are ordinary patches, which stay put when a guess is moved or rubbed out.
- It covers none of the map, works with any tool, and leaves that tool chosen. It's disabled whenever it would stick on nothing: during playback, after the game, when no guess needs a patch, or when no patch is spare.
- Afterward the map has the focus, so a held Enter can't run the final fill. The wall gives the count, as in "Stuck on 2 patches.", until the cursor or the focus moves, a piece is put on or taken off, or another tool is chosen.

### The end of a game

- The final fill is flat and full. A test fill that's flat and full, and holds, counts as the final fill. After a win, the focus goes to the button for the next pool, unless the playback was skipped.
- After giving up, or on coming back to a pool that was given up, the whole map is scrolled into view, clear of the advice, and has the focus. So no key starts a new pool until the player goes to a button.
- Either way, the map then shows the holes, and the guesses stay on show. A guess that would hide a hole is drawn beside it, with a ring at its own spot.

### Stars

- Sealing a pool earns a star, and so does then keeping within each target, for whole liters lost and for fills run.
- Stars are earned and saved as soon as the winning fill is run, however the player then leaves. The tab that's playing that fill back shows them once it ends.
- The browser keeps each job's best stars, which are the most that any of its pools has earned there. They're the player's own record, so a link can be played afresh for stars, even by someone who has seen its holes.

### Links, saving and leaving

- The address names the pool, so you can send it to a friend. A damaged link opens another pool, without a message.
- A tab keeps a game for each pool, until the tab is closed. A game includes its fills, marks, patches and guesses, and the depth, bricks and side as last set, whether or not they were run.
- However the tab comes back to a pool, it shows that pool's latest game. That holds for a link, a reload, Back, Forward, and a job that happens to draw the pool again.
- A game that an earlier version saved still opens. A new game, or one saved without them, has no guesses, and its controls are flat and full.
- Choosing a job wipes the game that it replaces. It asks first if that game is under way, which means that it's unfinished and has a fill, a patch or a guess. Having set the controls doesn't count.
- If the browser won't save, the page says so, and each visit keeps its own game. That notice can cover the foot of the map until it's dismissed.

### Presses and keys

- A click or tap on the map acts on the spot that was pressed. It becomes a drag once the pointer has moved 5 pixels in the window. A press during playback takes hold of nothing.
- A swipe on the map handles pieces, and doesn't scroll. The player can still scroll in other ways while holding a piece.
- The second half of a double press on a button reaches nothing else. A press counts as one if it begins within 0.75 seconds of letting go of the button, and within 16 pixels, or 32 by touch or pen. So a separate press that's so quick and near is lost, unless it's on the same button, and a double press that's slower or farther apart counts as two. A click beside the help, which closes it, counts as a button's. Quick presses that are all on the map always count.
- On the graph and the wall, the arrow keys move the cursor, Shift makes them go faster, and Enter or Space acts at the cursor. A key that's pressed with Alt, Ctrl or Meta does nothing there.

### The map's size and place

- The map is at least 817 by 236 pixels in a window of 1366 by 768. On a phone it's at least 280 pixels high, and 338 wide in a window of 390, or 268 in one of 320.
- No piece or tool moves the map, at any size of window or font, since the advice and the forecast always have room for their longest words.

## The code

    stet prove          # proves the claims
    stet test --scripts # runs the tests, which need Chromium too
    stet release        # writes the site to site/dist

The page starts in site/src/app.stet. Beside it, advice.stet decides the advice, neighbor.stet has the neighbor's remarks, and words.stet writes the measurements.

- **rules/** has the rules, with no vars or views. Chalk's are in chalk.stet, and the proofs that it never denies the truth are in true_guesses.stet. "Patch my guesses" is in patching.stet. What's saved of a game is its *diary*, in diary.stet.
- **state/** has what the page's views share. session.stet has the game on show and its moves, playback.stet plays a fill back, and scoreboard.stet keeps the best stars. address.stet has the address and diaries.stet the tab's storage, and navigation.stet uses both to go from pool to pool.
- **views/** has the markup and the handlers. The map is wall_map.stet, and its cursor, pointer, keyboard and picture each have a file in views/wall/.
- **paint/** draws on the canvases.

A file's tests are beside it, and app.tests plays whole games. The page tests share the helpers in playing.tests, and any test can use the games in rules/sample_games.tests. The scripts in test/ play the built site in Chromium, where a page test can't set up the browser or make the press.

The page uses Stet's look, icons, dialog, tabs and tooltips. It leaves out widgets/shortcuts, because its only keys move a cursor in the canvas that has the focus, and widgets/toasts, because a message about a click belongs on the canvas that was clicked.
