# Telescopes Under One Roof

A floor planner for an observatory whose roof rolls away. It checks swinging telescopes for
collisions, checks that the roof can shut over them, and charts the sky that each one loses to the
walls, the open roof, its neighbors and the mountains. It runs in the browser, with no server.

It's written in Stet, whose pages are experimental. It has been tried only in Chromium.

    stet run --watch    # serves the page, and prints its address (needs Node 22.15 or later)
    stet prove          # proves the claims
    stet test           # runs the tests, some of them in Chromium
    stet release        # writes the site to site/dist

## Using it

1. Under **Building** and **Ridge line**, enter the room, its roof, and the mountains' height at
   sixteen points of the compass.
2. Add telescopes, enter their tubes, and drag their piers about the **Floor plan**. A swept space
   turns red if it can strike something.
3. Under **Heights**, raise a pier and watch its sky open up, until the roof can't close.
   **Close the roof** tries that in the model, and stops at whatever it strikes.
4. Point at the sky chart to aim the telescopes and learn what's in the way. Choose a target below
   it to see for how many hours it's in view.
5. **Final sheet** gives the positions and the hidden shares, to print or to download as CSV.

The arrow keys move a pier by 5 cm, or by 1 cm with Shift. Escape drops a drag, Ctrl+Z undoes and
Ctrl+Shift+Z redoes. The browser keeps the layout, and **Save** and **Open** pass it on as a file.

## What it assumes

SPEC.md leaves these open, so check them against the real site.

- **A tube turns about its middle,** on a pier that's 30 cm square, and may point anywhere. So its
  swept space is a ball. For a German mount, or a tube with a camera or a dew shield, enter a length
  and a width that enclose everything that moves.
- **Touching is a collision,** and no safety margin is added. A layout also fails if a tube can reach
  a neighbor's pier, the floor or the line of a wall, even above that wall's top.
- **The room is square to the compass,** and its pitched roof rolls along its peak. The gable that
  crosses the room comes down to a beam. The one at the back comes down to the walls, so it strikes a
  tube that parks over the end wall. A parked telescope is judged by the box round it.
- **The sky is seen from the pivot, with the roof open.** The width of the aperture is ignored. A
  neighbor blocks with its pier and all of its swept space, which is the worst case.
- **The ridge's height is an angle,** which is the same from every pier.
- **Shares are of the whole sky above level,** sampled in 10,000 directions of equal area. Mountains
  behind a wall count as wall. A target's hours include daylight.
- **There are up to eight telescopes,** in a room of up to 30 m each way. A field says what its
  limits are when an entry is outside them.

## The rules, and how they're kept

The rules are in site/src/rules. Collisions and the roof are worked out in whole centimeters, and a
"point" below is one on that grid.

**Telescopes whose swept spaces overlap are always flagged.**
- Proved: if any point is in two telescopes' swept spaces, each is flagged against the other and the
  layout fails. A swept space reaches from the pivot to the rim of the tube's end. A tube that isn't
  flagged can't reach a wall, the floor, or a neighbor's pier or swept space.
- Only tested: that a telescope with room to swing isn't flagged, which wall is named, and the pier's
  shape, which the claims take from the code.

**Every sampled direction is counted once, as open or as blocked by the nearest obstacle.**
- Proved: a direction is open exactly when it meets none of the listed obstacles, and otherwise goes
  to one that no other is nearer than. Each share is the count of its directions, and the shares add
  up to exactly 100%.
- Only tested: listing the obstacles round a telescope, the distance to each one, and that the
  samples cover the sky evenly. These use floating point, and are compared with known solid angles
  and with a slow model that walks along each line of sight.

**A layout passes only if the roof clears every parked telescope along its whole travel.**
- Proved: in a layout that passes, no point of a pier or a parked tube is in the roof, wherever the
  roof has rolled to. A telescope is given no headroom only if the roof does meet its box somewhere on
  the way, with the slopes rounded down to the centimeter. The limit that's worked out for a pier is
  the tallest that leaves any headroom, up to 4 m.
- Only tested: that a sound layout does pass, the roof's span and travel, which the claims take from
  the code, and where the closing roof stops.

Nothing that the page draws or says is proved. Page tests read back its figures, its messages and
some of the coordinates in its flat drawings, and try dragging, undo, files, two tabs and a phone's
screen. The shapes in the 3D model have been checked only by eye, and no printout has been looked at.

## The code

In site/src, planner.stet holds the layout and its history, observing.stet what the telescopes see,
and rolling.stet the roof's trial run. views/ has the panels and flat drawings, and model/ has the
3D model.

The page uses Stet's look, data table, tabs, toasts, tooltips, shortcuts, icons, file button, undo and
gestures. It leaves out extra/zoomable, since a drag on the plan moves a pier and the whole room is
always shown, and extra/panes, since the columns have to stack on a phone. There's no dialog, because
every change can be undone, and there are too few commands to need a menu.
