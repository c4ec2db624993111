# Telescopes Under One Roof

A floor planner for an observatory whose roof rolls away. It checks swinging telescopes for
collisions, checks that the roof can shut over them, and charts the sky that each one loses to the
walls, the open roof, its neighbors and the mountains. It runs in the browser, with no server.

It's written in Stet, whose pages are experimental. It has been tried only in Chromium.

    stet run --watch    # serves the page, and prints its address (needs Node 22.15 or later)
    stet prove          # proves the claims
    stet test           # runs the tests, some of them in Chromium
    stet release        # writes the site to site/dist

## Using it

1. Under **Building** and **Ridge line**, enter the room, its roof, and the mountains' height at
   sixteen points of the compass.
2. Add telescopes, enter their tubes and mounts, and drag their piers about the **Floor plan**. A
   swept space turns red if it can strike something, or its pier meets another.
3. Under **Heights**, raise a pier and watch its sky open up, until the roof can't close.
   **Close the roof** tries that in the model, and stops at whatever it strikes.
4. Point at the sky chart to aim the telescopes and learn what's in the way. Choose a target below
   it to see for how many hours it's in view. Set **Lowest useful altitude** to leave the low sky out
   of the shares.
5. **Final sheet** gives the positions, the equipment, the concrete's heights and the hidden shares,
   to print or to download as CSV. It always shows the roof open, and leaves the planner's trial as it
   was.

On a wide screen **Checks** stays in sight, and the form above it scrolls if there isn't room for both.

In a drawing, Enter or Space selects a pier, and the arrow keys move it by 5 cm, or by 1 cm with
Shift. On the sky chart they aim by 5° or 1°. Escape drops a drag. Outside a field, Ctrl+Z undoes and
Ctrl+Shift+Z redoes.

The browser keeps one layout, which all its tabs share. If a tab has missed another's changes, its
next edit is refused, and it shows the newer layout. Undo lasts until the page is reloaded or another
tab makes a change, and a browser that's killed can lose the last minute's edits. So use **Save** to
keep a layout as a file, which **Open** reads.

**Reset** and **Open** ask before they replace a layout, unless it's the example or is the same as its
replacement. A bad file is refused at once. Cancel and Escape change nothing, and going ahead is one
step to undo. If another tab changes the layout meanwhile, the question goes, nothing is replaced, and
a notice says why until it's dismissed.

A layout from before there were mounts, whether stored or in a file, opens with forks and nothing
added. N–S becomes north, and E–W east.

## Tubes and mounts

- **Dew shield** and **Camera** lengthen the tube's front and back, at its full width. The bare tube
  is held at its middle.
- **A fork** holds that middle at the pivot. **A German mount** holds the tube to one side, and
  **Saddle** is from the pivot to the tube's near side. **Counterweight** is from the pivot to the far
  end of a cylinder 20 cm across, which is opposite the tube and square to it. A fork remembers those
  entries and **Tube parks on**, but doesn't show or count them.
- **The swept space** is a ball round the pivot. It reaches the farthest point of anything that moves,
  rounded up to the centimeter.
- **Parks** says where the front points. A German mount parks with its shaft level and running
  east–west, so it can't point east or west. Choosing German turns those to north, in the same step.
- **Pier height** is to the pivot, and all of it is an obstacle. The concrete is that less the **Mount
  height**. If that's below zero, the layout fails, and the telescope is marked in the list and under
  Heights. **Fit under the roof** isn't offered if it would cause that.
- **In the model,** an aimed German mount's shaft is square to the tube and to the celestial pole, and
  the counterweight is never the higher end. Aimed due south or north, the tube is on its parking
  side.
- **The CSV** has the newer columns after the older ones. A fork's German entries are blank there, and
  dashes on the sheet.

## The lowest useful altitude

- **It's one entry for the whole layout,** in whole degrees from 0 to 60. A stored layout or a file
  that doesn't give it has 0. It never changes the verdict, a problem or a headroom.
- **Every share is a percentage of the sky above it,** by area. Above 0, the list, the sky panel, the
  curve and the sheet say so, as in "above 30°". It's the CSV's last column, even at 0.
- **The charts are plain gray below it.** Pointing there still aims, and says what's in the way. A
  target's path and hours still count from level.
- **The curve under Heights** has a point at every 20 cm, and one at the pier's own height.

## What it assumes

SPEC.md leaves these open, so check them against the real site.

- **A telescope turns about one pivot,** on a pier that's 30 cm square, and may point anywhere. So its
  swept space is a ball. A tube or a counterweight isn't checked against its own pier.
- **A telescope parks level or upright.** Tilted parking, such as at the pole, isn't covered.
- **Touching is a collision,** and no safety margin is added. A layout also fails if a tube can reach
  a neighbor's pier, the floor or the line of a wall, even above that wall's top, or if two piers
  meet.
- **Headroom is measured straight up,** and a centimeter of it passes. A slope or the back gable may
  come nearer than that from the side.
- **The room is square to the compass,** and its pitched roof rolls along its peak. The gable that
  crosses the room comes down to a beam. The one at the back comes down to the walls, so it strikes a
  tube that parks over the end wall. A parked telescope is judged by one box round its pier and all
  its parts, with each side rounded outward to the centimeter.
- **The sky is seen from the pivot, with the roof open.** That goes for a German mount too, though its
  tube is off to one side. The width of the aperture is ignored. A neighbor blocks with its pier and
  all of its swept space, which is the worst case.
- **The ridge's height is an angle,** which is the same from every pier.
- **Shares are sampled** in 10,000 directions of equal area, all above the lowest useful altitude.
  So a share is given to the hundredth, but can be about a tenth of a point from the exact area.
  Mountains behind a wall count as wall. A target's hours include daylight.
- **There are up to eight telescopes,** in a room of up to 30 m each way. A field says what its
  limits are when an entry is outside them.
- **Two telescopes may have the same name.** While a name is exactly the same as another's, its letter
  is added, as in "Kiang (A)", in every sentence, heading, button and screen reader's label. Nothing is
  added where the letter is already shown: in the list, on the floor plan, and in the sheet's tables
  and captions. The Name field, the saved file and the CSV keep the name as typed. So a name that's
  typed as "Kiang (A)" can read the same as a lettered one.

## The rules, and how they're kept

The rules are in site/src/rules. Measurements are in whole centimeters, but a "place" below can be at
any fraction of one. The proofs are about calls that return, and don't rule out a panic.

**Telescopes whose swept spaces overlap are always flagged.**
- Proved: a telescope is flagged against a neighbor's swept space, a neighbor's pier, a named wall or
  the floor exactly when some place is both in that and in its own swept space, however thin the
  overlap. The layout then fails. A pier is 30 cm square from the floor to the pivot.
- Proved: however a telescope turns about its pivot, every place in its tube, dew shield, camera and
  counterweight is in its swept space. That reaches the farthest rim of the tube or the counterweight,
  rounded up to the centimeter, and no further.
- Proved: two piers are flagged exactly when some place is in both, and the layout then fails.

**Every sampled direction is counted once, as open or as blocked by the nearest obstacle.**
- Proved: a direction is open exactly when it meets none of the listed obstacles, and otherwise goes
  to one that no other is nearer than. The list has the walls, the roof, the mountains, each
  neighbor's swept space and each pier that rises above the eye, and never the telescope itself or
  anything that isn't in the layout. Each share is the count of its directions, and the shares add up
  to exactly 100%. A row of the sheet has the same shares as the survey that it's made from.
- Only tested: each listed obstacle's shape and position, the distance to it, and that the samples
  all point above the lowest useful altitude and cover that sky evenly. These use floating point.
  They're compared with known solid angles, with a slow sum of areas, and with a slow model that walks
  along lines of sight from every pier of random layouts. Random uneven ridges are tried just above and
  below their crests.

**The lowest useful altitude changes only the shares and the charts.**
- Proved: two layouts with the same room and telescopes have the same verdict, the same list of
  problems and the same headrooms. A row of the sheet carries its layout's altitude.
- Only tested: that the entry changes nothing else in the layout, that at 0° the samples are exactly
  what they were before, that a telescope's share is the same figure wherever it's shown, and that the
  curve goes through it.

**A layout passes only if the roof clears every parked telescope along its whole travel.**
- Proved: in a layout that passes, no place in a pier or a parked part is in the roof's slopes or
  gables, wherever it has rolled to. The parts are the tube, the dew shield, the camera and the
  counterweight. The roof fails a layout only if it meets a parked telescope's box somewhere on the
  way, with the slopes rounded down to the centimeter.
- Proved: the closing roof meets no pier or parked part on its way to the place where it stops. There
  it's either shut, or (rounded in the same way) against the box of the telescope that it's said to
  strike.
  The limit that's worked out for a pier is the tallest that leaves any headroom, up to 4 m.
- Proved: headroom is exactly how far a pier has to rise for the roof to meet that box, for piers of
  0.40 to 4 m. The box's top and sides are within half a centimeter of a part or the pier.

**No layout passes with less than no concrete.**
- Proved: that rule, and that the height worked out for Fit under the roof is the tallest that leaves
  the room to spare, and is withheld exactly when there's none or it's too low for the mount. That the
  button uses that height is only tested.

**Every older layout opens, with the same verdict, headroom and shares.**
- Proved: an upgraded telescope has the pivot, the swept radius and the parked box that it had before,
  and its pier is never too low.
- Only tested: reading the older format, and the figures themselves. Three layouts are opened from a
  file and from storage, and compared with what the older page gave.

**What the page says.**
- Proved: the verdict is "Layout passes" exactly when there's a telescope, no swept space meets
  anything, no piers meet, none is too low for its mount and the roof meets no parked telescope's box.
  The list of problems has a sentence for each of those faults and for nothing else. Each of the eight
  entries in the sheet's Check column is given exactly when it's true of that telescope, beside the
  name, position, pier, tube, equipment and parking that were checked, and its headroom, swept radius
  and concrete. The page's sentences that the tubes swing freely, that the roof clears and that it shut
  untouched are each chosen exactly when they're true, though an empty floor gets neither of the first
  two. The second gives the least headroom.
- Proved: the label for a telescope has its letter added exactly when its name is shared, and two that
  share a name never get the same label.
- Only tested: the rest of the wording and figures in those sentences, that the sentences and screens
  use that label, that no problem is told twice, that each row is made from its own telescope's survey,
  and the CSV, which hasn't been opened in a spreadsheet.
- The proofs stop at the views, so nothing that's drawn is proved, nor that a view shows these words
  for the current layout. Page tests read back the words, the figures, the marks on failing
  telescopes, where the roof comes to rest and some of the coordinates in the flat drawings. Under
  Heights, those include the walls' labels, each pier's place, the slopes and the gable. Both drawings'
  parked parts are read back. The tests also try dragging, touch, the keyboard, undo, files, two tabs
  and a phone's screen, and check that Checks is in sight at 1440 by 900.
- On A4, tests check that the sheet fits, that each heading lines up with its column and that the
  columns are apart. They also check that a length stays with its "m", and a point of the ridge line
  with its angle. Nobody has looked at where a printout's pages break.
- The 3D model's tubes, roof and walls are tested against their measurements, and its swept spaces'
  sizes and places against the building that's drawn round them. Random aims and latitudes test that a
  German mount's shaft is square and its counterweight low, and that each part stays in the swept space
  and comes to rest in its box. How they're painted has been checked mostly by eye.

**Reset and Open never replace anyone's work without their agreeing to it.**
- Proved: they replace a layout only after a yes, or after a check has found that no work would be
  lost.
- Only tested: that check and the layout that it's given, the question's words, and giving way to
  another tab.

**The same layout always gives the same sheet.** This is only tested, after a trial of the roof, a
change of selection and each other thing that the page remembers. Clicking a heading sorts that table's
rows, but only until the sheet is left.

**Checked at run time:** a layout from a file or from the browser's storage is refused if a
measurement is out of range, two telescopes share an id, a pier is outside the room, or a German mount
parks east or west. A file is also refused if it leaves out anything but the latitude, which is then
Hanle's, or the lowest useful altitude. A telescope from before there were mounts, which has no
`stet_version`, is the exception: it has to give none of the newer entries.

**Edits** are proved to keep the ids distinct and the piers indoors. Changing or removing a telescope
is proved to leave all else alone, and changing the room to move piers only as far as its walls need.
A new telescope is proved to have an id and a name of its own. Choosing a mount is proved to change
nothing else, but for turning a German one from east or west to north. That the controls ask for the
right edits is only tested.

## The code

In site/src, planner.stet holds the layout and its history, observing.stet what the telescopes see,
and rolling.stet the roof's trial run. wording.stet puts findings into words, and schedule.stet has the
sheet's rows. views/ has the panels and flat drawings, and model/ has the 3D model.

The page uses Stet's look, data table, tabs, dialog, toasts, tooltips, shortcuts, icons, file button,
undo and gestures. It leaves out extra/zoomable, since a drag on the plan moves a pier and the whole
room is always shown, and extra/panes, since the columns have to stack on a phone. There are too few
commands to need a menu.
