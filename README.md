# The Leaking Rooftop Pool

A puzzle on a web page. The paddling pool on the roof has holes too small to see, and every liter that it loses ends up in the living room below.

1. **Fill and tilt.** Choose a depth, and put up to three bricks under one side.
2. **Read the bends.** The graph of the falling level bends as the surface passes each hole. Click a bend to draw that waterline on a map of the wall.
3. **Patch the wall.** A hole's lines from different tilts meet at the hole. Try a guess in chalk if you like. Then stick on the patches, by hand or with "Patch my guesses", and try the final fill, which is flat and full.

There are five jobs, with one to five holes, and each gives a new pool every time. Sealing one earns a star, and so does keeping within each target, for water lost and for fills run. The address names the pool, so you can send it to a friend. A tab keeps your game through a reload or a visit to another pool's address, and the browser keeps your best stars. It works by mouse, touch or keyboard.

It's written in Stet, whose pages are experimental, and it has been tried only in Chromium. These need Node 22.15 or later:

    stet run --watch    # serves it at http://127.0.0.1:8080
    stet prove          # proves the claims
    stet test --scripts # runs the tests, which need Chromium too
    stet release        # writes the site to site/dist

## Chalk

Chalk tries an idea without spending water. The wall has four tools: "Patch", which every pool opens with, and a chalk for each size of hole. Guesses are put on, dragged and rubbed out as patches are, and only when patches can be. There can be as many as there are holes. Any chalk handles any guess, which keeps its size. Chalk never touches a patch, nor "Patch" a guess. So while a chalk is chosen, any advice to stick on, move or peel a patch says to choose "Patch" first. The tool never changes by itself during a game, but it isn't saved, so a reload opens with "Patch".

A guess *counts* in a fill if it started under water, and none of that fill's patches covered its spot. A line *suits* a size if its tag is that size, alone or plus any 20s, 35s and 50s.

- **Explained lines.** In each fill where it counts, a guess belongs to the nearest marked line that suits it and that the map counts at its spot, or the higher on a tie. A line is explained when its guesses add up to exactly its tag. It then fades and loses its tag. The wall counts the explained lines while there's a guess and a marked line. While a chalk is chosen, lines that don't suit it fade too.
- **Ruled out.** A fill that has been played back, and has no unmarked bend, rules out any guess that counts in it and belongs to none of its lines. The guess is struck through, with the first such fill's number. It still counts everywhere else.
- **The chalk's curve.** While there's a guess, each played-back graph has a dashed curve: what that fill would have done, with its own patches, if the guesses were the only holes. The axes cut it off, and its bends can't be marked.
- **The forecast.** While there's a guess, the controls say what the test fill as set would lose if the guesses were the only holes, with the patches that are on now.

**Chalk promises nothing.** Right guesses may leave a line unexplained until every bend is marked, wrong ones can explain every line, and a guess that isn't ruled out may still be wrong. But it must never deny the truth, give away anything that the fills haven't shown, or change a fill, a patch, the water lost or a star.

Guesses belong to the pool's game. They come back with it, and stay on show when it's over, and leaving an unfinished pool that has one asks first. New pools and older saved games have none.

### Patch my guesses

This button sticks a patch on each guess that isn't ruled out and that no patch covers, exactly at the guess's spot. It takes the guesses in the order that they were chalked, which dragging doesn't change, so a guess that an earlier one's new patch covers gets none of its own. Patches that are already on stay where they are, so it stops when the spare ones run out. The wall then says how many it stuck on.

These are ordinary patches, which stay put when a guess is moved or rubbed out. The button works with any tool, and leaves it chosen. It's disabled whenever it would stick on nothing: during playback, after the game, when no guess needs a patch, or when no patch is spare.

It must never change a guess, a fill, the water lost or a star. It goes only by what the player has seen, so a wrong guess that isn't ruled out is patched like a right one.

## Presses and keys

- A click or tap on the map acts on the spot that was pressed. It becomes a drag once the pointer has moved 5 pixels in the window. A press during playback takes hold of nothing.
- No piece or tool moves the map, at any size of window or font, since the advice and the forecast always have room for their longest words. The player can still scroll while holding a piece.
- **The second half of a double press on a button reaches nothing else.** A press counts as one if it begins within 0.75 seconds of letting go of the button, and within 16 pixels, or 32 by touch or pen. So a separate press that's so quick and near is lost, unless it's on the same button, and a double press that's slower or farther apart counts as two. A click beside the help, which closes it, counts as a button's. Quick presses that are all on the map always count.
- A swipe on the map handles pieces, and doesn't scroll.
- Enter or Space on the focused map acts at its cursor.
- After giving up, or on coming back to a pool that was given up, the whole map is scrolled into view, clear of the advice, and has the focus. So no key starts a new pool until the player goes to a button. If the browser won't save, the notice of that can cover the foot of the map until it's dismissed. After a win, the focus goes to the button for the next pool, unless the playback was skipped.

## The rules that it keeps

### Proved

These are proved of the code for the rules, most of which is in site/src/rules. That the page uses that code rightly, and shows and saves its answers, is only tested. A fill is proved to end without a panic, and the other proofs cover every call that returns.

- **A hole leaks only while it's under water,** and has no patch. The level falls only while such a hole is below it, and stops only when none is. Each millimeter takes as long as its water needs to leak, rounded down to a millisecond.
- **The bends are the holes.** A fill has one bend at each level where the falling surface met an open hole, and no other. A bend's size is the sum of the leaks that stopped there.
- **All lost water is counted.** At each millimeter of a fill, what was poured equals what's in the pool, what slopped over the rim and what has leaked. Nothing has leaked at the start, and nothing slops over unless the water reaches the rim. Each fill adds to the total exactly what was poured and is no longer there.
- **It still adds up in whole liters, and during playback.** A fill's account balances at every moment, with its loss rounded up. The running total is the earlier fills' loss plus this one's so far. It never falls, and it ends at the game's total. The stars go by that total in whole liters, and by the number of fills.
- **The bends can be separated.** Every pool has an allowed tilt at which a full, unpatched pool shows a bend for each hole, at least 2 cm from the others. "Suggest a tilt" sets it up, which is only tested.
- **A patch holds where one hole's own lines meet,** if they come from enough tilts. The hole and the patch must be at whole centimeters of height. Which tilts are enough is only tested, and different holes' lines can meet where there's no hole.
- **There are exactly as many patches as holes,** counting those on the wall and the spare ones. A patch reaches just 2 cm up and down and 20 minutes each way, and none can cover two holes.
- **A move changes only what it's about.** Sticking on, moving or peeling a patch leaves the other patches, the guesses, the holes, the fills and the water lost alone, and giving up changes only the outcome. Running a fill adds just that one, and keeps the earlier ones. None of these moves changes a game that's over.
- **Chalk changes no fill, patch, lost water or star.** Putting on, moving or rubbing out a guess changes just that guess, and a moved one keeps its size. Between fills, a new guess is refused only if the game is over, or has as many guesses as holes.
- **Chalk never denies the truth.** A guess at a hole's own spot and size is never ruled out, whatever is marked. If the guesses are exactly the holes, in any order, each dashed curve is the real curve, and the forecast is the real loss. They also explain every line of a fill that has been played back, once all its bends are marked. Until then, a line may stay unexplained.
- **Chalk gives nothing away.** Two games with the same moves, whose played-back fills look the same, get the same forecast, wherever their holes are. Their guesses are also judged on the same facts, which are all that the explained lines, the ruling out and the dashed curves are given.
- **Of the lines that fit a guess, it belongs to the nearest,** or the higher on a tie. Which lines fit it, and whether it counts, are only tested.
- **"Patch my guesses" only adds patches.** It leaves those that are on, the guesses, the fills, the water lost and the stars alone, and its count is the number that it added.
- **It patches just the guesses that need it, right or wrong.** Each new patch is exactly on a guess that isn't ruled out and that no earlier patch covers. Afterward every guess is covered or ruled out, unless no patch is spare or the game is over. If the guesses are exactly the holes, in an unfinished game with no patch on, its patches seal the pool. That it goes in the order of chalking is only tested.
- **It gives nothing away.** Two games that have looked the same so far get the same new patches, wherever their holes are. That it's disabled during playback is only tested.
- **A final fill wins if and only if every hole is covered.**
- **A job's best stars never fall.** Adding a game to them keeps the higher of the two scores, and leaves the other jobs alone. A pool that isn't sealed adds none. That each win is added, to its own job, is only tested.
- **A game's diary, which is what a tab saves of it, gives back that very game,** with the same bends marked and the same settings for the controls. Saving one pool's diary changes no other pool's. That the page shows a pool's latest diary is only tested.
- **Choosing a job asks before it replaces the game on show,** if that's unfinished and has a fill, a patch or a guess. That nothing else replaces a game isn't proved.
- **The graph and the wall leave a key to the browser while Alt, Ctrl or Meta is held.** That's proved of the one function by which both keep keys. That such a key does nothing to the game or the cursor is only tested.

The proofs about diaries and explained lines take for granted that only real bends are marked, and those about diaries that the pool came from the diary's job and seed. The page tests check both after each event.

### Only tested

- That a tilt lifts the wall, and holds water, as a tipped cylinder does. The proofs use both. Of the lift, they show only that it's whole at the bricks, nothing opposite them, and never grows farther from them.
- That a flat fill and two tilts a quarter turn apart are enough to place a patch, and so are four quarter turns. Every side and every number of bricks is tried.
- The sizes of the two targets, and how near a line has to pass for the map to count it.
- That the jobs' holes and the map's cursor keep to whole centimeters.
- Telling whose line is whose. After three fills, lines of different holes can meet where there's no hole. On sample pools, after seven fills they meet exactly only within reach of a hole.
- That each of the 500,000 links gives a pool, and the same one as in the first version, and that its targets don't change. On sample seeds, that a pool has the holes that its job describes, that three fills can show all its bends within both targets, and that the water target allows for the bricks that the page picks.
- What chalk says of a wrong guess. Where it counts, what it suits, what it explains and which fill rules it out are compared with a slow model, and its curve and forecast with worked examples.
- That each tool handles only its own kind of piece, and none during playback, and that the map is as large as it was before chalk.
- That a click acts where it was pressed, and that the map keeps still, which a script tries at 14 widths in 4 sizes of font.
- That the second half of a double press changes nothing, which is tried on each kind of button in five windows.
- That giving up shows the whole map, which a script tries in seven windows and three sizes of font.
- That the advice suits the tool. Every piece of advice is tried with every tool.
- That "Patch my guesses" does what patching each guess by hand, in order, would do. The page tests also try when it's disabled, what the wall says, that the tool stays chosen, and that it covers none of the map.
- That the saved stars are never behind the game, which is checked after each event in the page tests, and that a win's stars don't show until its playback ends.
- That the game on show is the one that the tab has saved, which is checked after each event in the page tests. A script also tries Back, Forward and reloads at random, with the browser's back/forward cache on.
- Saving diaries in the tab as text and reading them back, including one in the first version's format, and setting the controls from one.
- The page: its figures, curves, grid, waterlines, patches and guesses are read back and compared with answers worked out by hand. Other tests try the tags' places, the controls, the playback, the advice, links and reloading. The words on the canvases and most of the scenery have only been looked at.

Any index, range or overflow that isn't proved is checked at run time.

## Where the brief was silent

- A hole leaks at a steady 20, 35 or 50 liters an hour, however deep it is. A real one slows as the water over it falls, which would blur the bends.
- Holes are in the wall, and never in the floor. The level is measured at the deep end.
- Choosing a side of a flat pool puts there as many bricks as the job's water target allows for: two for the thumbtack, and one for every other job. Bricks that the player has chosen stay.
- A fill runs until it stops leaking. What's left goes back in the tank, and isn't lost.
- A patch reaches 2 cm up and down, and 20 minutes of the clock each way. Patches work in test fills too, and can be moved between fills, even after a final fill that leaked.
- The depth, bricks and side belong to the pool's game, like its fills, marks and patches. They come back as last set, run or not, after a reload or a visit to another pool's address. A new pool starts flat and full, and so does a game that was saved without them.
- However a tab returns to a pool, by a link, a reload, Back or Forward, it shows that pool's latest game, marks and controls. That holds even if a job happens to draw the pool again. If the browser won't save, the page says so, and each visit keeps its own game.
- Starting another job wipes the game that it replaces. It doesn't ask first if only the controls have been set.
- A damaged link opens another pool, without a message.
- The map counts a line as passing under the cursor if it's within 5 mm, or 4 mm with one brick. The advice says to patch while marked lines from enough tilts meet exactly at a spot that has no patch.
- A line's tag moves along the line to keep clear of the others and of the guesses, and is left out if there's no room. The cursor still reads it.
- A guess can be picked up from as far away as a patch. If two are within reach, the cursor takes and reads the nearer.
- A line that doesn't suit the chosen chalk keeps a faded tag. A tool can be chosen during playback and after the game, when all that it does is fade lines.
- After "Patch my guesses" the map has the focus, so a held Enter can't run the final fill. It says "Stuck on 2 patches." until the cursor or the focus moves, a piece is put on or taken off, or another tool is chosen.
- Once the holes are shown, a guess that would hide one is drawn beside it, with a ring at its own spot.
- A test fill that's flat and full, and holds, counts as the final fill.
- Stars are earned and saved as soon as the winning fill is run, however the player then leaves. The tab that's playing it back shows them once that ends. A job's best stars are the most that any sealed pool of that job has earned in this browser.
- On the graph and the wall, a key that's pressed with Alt, Ctrl or Meta does nothing, and is left to the browser. Shift alone goes faster.
- Different holes' lines can meet by chance. That's part of the puzzle, and the page warns of it.
- The meter rounds the exact total up once, and each account rounds up by itself. So three fills that each lose 70.6 L show 71 L each, and 212 L in all.
- A game ends with its tab. A link can be played afresh for stars, even by a player who has seen its holes, since the stars are the player's own record.

## The code

In site/src, rules/ has the rules, with no vars or views. Chalk's are in rules/chalk.stet, and the proofs that it never denies the truth are in rules/true_guesses.stet. "Patch my guesses" is in rules/patching.stet. session.stet has the state, paint/ draws on the canvases, and views/ has the markup and the handlers. The scripts in test/ play the built site in Chromium, where a page test can't set up the browser.

The page uses Stet's look, icons, dialog, tabs and tooltips. It leaves out widgets/shortcuts, because its only keys move a cursor in the canvas that has the focus, and widgets/toasts, because a message about a click belongs on the canvas that was clicked.
