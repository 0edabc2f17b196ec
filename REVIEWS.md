# Reviews

## 2027-01-08, of 1a84fb2

I found two bugs, and neither is in the spec's own rules. Both were seen in Chromium, in the site that `stet build` writes, served as plain files.

### Bugs

**1. Back can bring up an older game of a pool, and the next move then wipes the newer one.**

In one tab, with the browser's back/forward cache on, as it is by default:

1. Open `?job=skewers&pool=2`, and run a test fill.
2. Open `?job=cat&pool=3`, and then the first link again.
3. Run two more test fills, and stick a patch at 7:40, 10 cm. The page shows 900 L, 3 fills and 1 patch left.
4. Press Back twice, which returns to the first link.
5. Click "1 brick", and reload.

*The right answer* is 900 L, 3 fills and 1 patch left, after both step 4 and step 5. README.md says that a tab keeps your game through a visit to another pool's address, and SPEC.md that all lost water is counted.

*The page* shows 300 L, 1 fill and 2 patches left after both. Step 5 saves that over the newer game without a word. Two fills and the patch are lost, and 600 L no longer counts against the target.

It also gets past a rule that README.md called proved, that a new job doesn't replace an unfinished game unless the player agrees. Run no fill in step 1, and in step 5 click "The darts". It should ask "Leave this pool?". It doesn't, and the skewers' link then opens with no fills and no patch.

**2. A double click on "Patch my guesses" can chalk or rub out a guess, or peel off the new patch.**

In a window whose page is 1366 by 625, as on a laptop with the browser's bars showing, open `?job=skewers&pool=2` and don't scroll. Choose "Chalk 50", chalk 1:40, 20 cm, and double-click the middle of "Patch my guesses".

*The right answer* is one patch and the one guess, as it is at 1366 by 768. The ticket and README.md say that the button must never change a guess.

*The page* sticks on the patch and jumps 112 pixels between the two clicks, so that the second lands on the map. There's now a second 50, at 9:30, 25 cm, and "Stuck on 1 patch." has gone. If the first guess is at 9:30, 25 cm, it's rubbed out instead, or with "Patch" chosen its new patch is peeled off.

A double tap adds a guess too, on a phone held sideways (844 by 390) or a tablet (820 by 1180), when the map runs off the bottom of the screen. I didn't see it on an upright phone.

### For the owner to decide

These look deliberate, or README.md names them, but each can hurt a player.

- **Should true guesses explain a line while another bend is unmarked?** On cat pool 0, chalk its holes: 20s at 2:00, 6 cm, at 11:00, 24 cm, at 12:30, 20 cm and at 7:20, 18 cm. Run 33 cm with 2 bricks at 3 o'clock, and mark only the bend at 26.3 cm. The wall says "0 of 1 line explained", which may talk the player out of a right answer. Marking 26.5 cm as well gives "2 of 2".
- **Should the page warn more when wrong guesses explain every line?** On skewers pool 2, run 40 cm flat, mark both bends, and chalk the 35 on its hole and the 50 at 2:10, 20 cm. That's 10 pixels off on a phone. The wall says "2 of 2 lines explained", the button patches both, and the final fill loses 200 L.
- **Should a damaged link say so?** `?job=cat&pool=59.`, with a sentence's full stop, opens a random cat pool, and `?job=Cat&pool=59` opens the thumbtack. The address is rewritten, and nothing tells the friend that it's another puzzle.

### What else I tried, and found right

- 250 random saved games over all five jobs, against a model written apart from the code. I compared the water lost, the next fill's account, the forecast, the count of explained lines, whether the button is enabled, and where its patches go. They had partly marked fills, patched fills, wrong guesses and too few patches.
- The dragged guess of the ticket's case 4, and case 5 as far as its leaking final fill.
- Putting on patches and guesses at 13 window sizes from 320 to 1366 wide, by mouse or touch. The map never moved under the press.
- Double clicks on "Next job" and "Show the holes", a held Enter on four buttons, keys with Alt, Ctrl and Meta, and a drag that ends off the map.
- Back and Forward between two pools that were each opened once, saves that were cut short, and the last pool's number.
- A cactus game of 100 fills and 492 marked lines, which loads and takes a patch in under a second each.

## 2027-01-08, second review, of e65dec8

I looked where the first review didn't, and found two more bugs, both in the page and both smaller than bug 1. They're numbered on from the first review's, whose two I didn't try again. I saw them in Chromium, in the site that `stet build` writes, with touch emulated.

### Bugs

**3. A click right on a hole can put the last patch 3 to 5 cm too low, so that it misses.**

Set the browser's font size to "Large" (20 pixels), and open `?job=skewers&pool=2` in a page of 1280 by 720.

1. Run 40 cm flat, 40 cm with 1 brick at 3 o'clock, and 40 cm with 1 brick at 6 o'clock, and mark every bend.
2. Scroll just far enough to see all of the map, and click 1:40, 20 cm.
3. Click 7:40, 10 cm, letting the mouse slip one pixel sideways while the button is down.
4. Try the final fill.

*The right answer* is a patch at 7:40, 10 cm, and a sealed pool. That's where the player clicked and where the hole's lines meet, and it's what happens at 1366 by 768.

*The page* moves the map up 14 pixels during the press, and the patch ends at 7:40, 7 cm. The final fill loses 300 L.

With that font, the patch ends at 7 cm at 1200 by 800, even after only the flat fill, and at 5 cm at 1024 by 768. With the default font, it ends at 6 cm at 965 by 700, but I saw it only at widths of 961 and 965, and not at 972 or more. A mouse that keeps quite still puts the patch in the right place.

**4. A double tap on a dialog's button can stick on a patch or peel one off.**

On an upright phone (390 by 664), open `?job=skewers&pool=2`, run a test fill, and stick a patch at 3:50, 17 cm. Tap "Give up", and double-tap the middle of "Cancel".

*The right answer* is the game as it was, since the player cancelled.

*The page* peels off the patch, and says nothing. If there's no patch under the button, it sticks one on. A double click on the help's "Back to the roof", at 1920 by 950, sticks one on too. This is like bug 2, but it doesn't involve "Patch my guesses".

### For the owner to decide

- **Should a key change a guess just after "Patch my guesses"?** README.md says that the map then has the focus. Chalk a guess by keyboard, go to the button, and press Enter twice: the second press rubs the guess out. Or click the button, and press Space to scroll: that chalks a new guess at 6:00, 20 cm.
- **Should "Show the holes" show them?** On a phone (390 by 664), the page scrolls away from the map, which ends up 520 pixels below the screen, and "Another like this" is in the middle. On a laptop that button has the focus, so Space, pressed to scroll, wipes the game and its holes without asking.
- **Should a swipe over the map scroll a phone's page?** The map takes up two fifths of that screen. A swipe up it scrolls nothing, and sticks on a patch. One that began on a well-placed patch dragged it from 10 cm to 34 cm, and there's no undo.

### What else I tried, and found right

- 3,600 random presses, drags, cancelled touches and keys, including buttons pressed in the middle of a drag. Nothing panicked, and the meters, advice and controls were the same after each of 33 reloads.
- Stars won in two pools with Back between them, which keeps both. The controls after Back, with the back/forward cache on and off.
- A browser that blocks storage, where the game plays and says that it can't save. The site in a subfolder, and a link with a tracking tag and a fragment.
- Double clicks or taps on "Give up", "Leave", "Run a test fill", "Skip to the end" and "Another like this", at seven sizes. A held Enter on a job and on "Give up", which never accepts the question.
- Dark mode and forced colors, by eye.
