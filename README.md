# The Leaking Rooftop Pool

A puzzle on a web page. The paddling pool on the roof has holes too small to see, and every liter that it loses ends up in the living room below.

1. **Fill and tilt.** Choose a depth, and put up to three bricks under one side.
2. **Read the bends.** The graph of the falling level bends as the surface passes each hole. Click a bend to draw that waterline on a map of the wall.
3. **Patch the wall.** A hole's lines from different tilts meet at the hole. Stick on the patches, and try the final fill, which is flat and full.

There are five jobs, with one to five holes, and each gives a new pool every time. Sealing one earns a star, and so does keeping within each target, for water lost and for fills run. The address names the pool, so you can send it to a friend. A reload keeps your game, and the browser keeps your best stars. It works by mouse, touch or keyboard.

It's written in Stet, whose pages are experimental, and it has been tried only in Chromium. These need Node 22.15 or later:

    stet run --watch    # serves it at http://127.0.0.1:8080
    stet prove          # proves the claims
    stet test           # runs the tests, which need Chromium too
    stet release        # writes the site to site/dist

## The rules that it keeps

These are proved, in site/src/rules, for every call that returns.

- **A hole leaks only while it's under water,** and has no patch. The level falls only while such a hole is below it, and stops only when none is. The leak slows at just those levels where the surface meets an open hole.
- **All lost water is counted.** At each millimeter of a fill, what was poured equals what's in the pool, what slopped over the rim and what has leaked. Each fill adds to the total exactly what was poured and is no longer there.
- **The bends can be separated.** Every pool has an allowed tilt at which a full, unpatched pool shows a bend for each hole, at least 2 cm from the others. "Suggest a tilt" sets it up, which is only tested.
- **There are exactly as many patches as holes,** counting those on the wall and the spare ones. No patch can cover two holes.
- **A final fill wins if and only if every hole is covered.**

These are only tested.

- How far a tilt lifts each part of the wall, and how much water a tilted pool holds. The proofs use both, and the tests compare them with a tipped cylinder.
- The area that a patch covers.
- The times on the graph.
- That a seed always gives a pool, with the holes that its job describes, and that three fills can show all its bends within both targets.
- The page: its figures, curve, grid, waterlines and patches are read back and compared with answers worked out by hand. Other tests try the controls, the advice and saving. The words on the canvases and most of the scenery have only been looked at.

## Where the brief was silent

- A hole leaks at a steady 20, 35 or 50 liters an hour, however deep it is. A real one slows as the water over it falls, which would blur the bends.
- Holes are in the wall, and never in the floor. The level is measured at the deep end.
- A fill runs until it stops leaking. What's left goes back in the tank, and isn't lost.
- A patch reaches 2 cm up and down, and 20 minutes of the clock each way. Patches work in test fills too, and can be moved between fills, even after a final fill that leaked.
- A test fill that's flat and full, and holds, counts as the final fill.

## The code

In site/src, rules/ has the rules, with no vars or views. session.stet has the state, paint/ draws on the canvases, and views/ has the markup and the handlers.

The page uses Stet's look, icons, dialog, tabs and tooltips. It leaves out widgets/shortcuts, because its only keys move a cursor in the canvas that has the focus, and widgets/toasts, because a message about a click belongs on the canvas that was clicked.
