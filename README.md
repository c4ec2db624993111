# Telescopes Under One Roof

A floor planner for an observatory whose roof rolls away. It checks swinging telescopes for
collisions, checks that the roof can shut over them, and charts the sky that each one loses to the
walls, the open roof, its neighbors and the mountains. It runs in the browser, with no server.

It's written in Stet, whose pages are experimental. It has been tried only in Chromium.

    stet run --watch    # serves the page, and prints its address (needs Node 22.15 or later)
    stet prove          # proves the claims
    stet test           # runs the tests, some of them in Chromium
    stet test --scripts # also measures the page in forced colors
    stet release        # writes the site to site/dist

## Using it

1. Under **Building** and **Ridge line**, enter the room, its roof, and the mountains' height at
   sixteen points of the compass.
2. Add telescopes, enter their tubes and mounts, and drag their piers about the **Floor plan**. A
   swept space turns red if it can strike something, or its pier meets another.
3. Under **Heights**, raise a pier and watch its sky open up, until the roof can't close.
   **Close the roof** tries that in the model, and stops at whatever it strikes.
4. Point at the sky chart to aim the telescopes and learn what's in the way. Choose a target below
   it to see for how many hours it's in view. Set **Lowest useful altitude** to leave the low sky out
   of the shares.
5. **Final sheet** gives the positions, the equipment, the concrete's heights and the hidden shares,
   to print or to download as CSV. It always shows the roof open, and leaves the planner's trial as it
   was.

On a wide screen **Checks** stays in sight, and the form above it scrolls if there isn't room for both.

In a high-contrast theme, the selected telescope's row has the theme's highlight. Each drawing keeps its
own colors and background, and so do the shares' key and the telescopes' letters.

In a drawing, Enter or Space selects a pier, and the arrow keys move it by 5 cm, or by 1 cm with
Shift. On the sky chart they aim by 5° or 1°. Escape drops a drag. Outside a field, Ctrl+Z undoes and
Ctrl+Shift+Z redoes.

The browser keeps one layout, which all its tabs share. If a tab has missed another's changes, its
next edit is refused, and it shows the newer layout. Undo keeps the last 1,000 steps, until the page is
reloaded or another tab makes a change, and a browser that's killed can lose the last minute's edits. So
use **Save** to keep a layout as a file, which **Open** reads.

**Reset** and **Open** ask before they replace a layout, unless it's the example or is the same as its
replacement. A bad file is refused at once. Cancel and Escape change nothing, and going ahead is one
step to undo. If another tab changes the layout meanwhile, the question goes, nothing is replaced, and
a notice says why until it's dismissed.

A wall that moves in pushes piers ahead of it, in the same step to undo, and one that moves out leaves
them where they are. One warning names each telescope that was pushed, says how far and which way, and
says that Undo puts it back. Each press of Down is a step with its own warning, and Redo gives that
step's warning again.

A layout from before there were mounts, whether stored or in a file, opens with forks and nothing
added. N–S becomes north, and E–W east.

## Entering numbers

- **A field takes an entry at its exact value, or refuses it** with a notice and goes back to what it
  showed. Nothing is rounded: lengths are to the centimeter, the latitude and the ridge to a tenth of a
  degree, and the lowest useful altitude in whole degrees. A spare zero, as in "1.900", is taken.
- **The field's own unit may follow,** as in "1.90 m" or "30°", and "=", "≈" or "~" may come first. Any
  other unit or word is refused. That includes a latitude's N or S, where the notice says that south is
  negative.
- **A true minus (−) is a minus,** and any script's digits are read. A comma is a decimal point, unless
  three or more digits follow it, which is refused. So "2,5" is 2.5, which isn't a whole altitude.
- **Up and Down** step a length by 1 cm, the latitude by 0.1° and the altitude by 1°, from whatever is
  in the field. They don't step the ridge's fields.

## Tubes and mounts

- **Dew shield** and **Camera** lengthen the tube's front and back, at its full width. The bare tube
  is held at its middle.
- **A fork** holds that middle at the pivot. **A German mount** holds the tube to one side, and
  **Saddle** is from the pivot to the tube's near side. **Counterweight** is from the pivot to the far
  end of a cylinder 20 cm across, which is opposite the tube and square to it. A fork remembers those
  entries and **Tube parks on**, but doesn't show or count them.
- **The swept space** is a ball round the pivot. It reaches the farthest point of anything that moves,
  rounded up to the centimeter.
- **Parks** says where the front points. A German mount parks with its shaft level and running
  east–west, so it can't point east or west. Choosing German turns those to north, in the same step.
- **Pier height** is to the pivot, and all of it is an obstacle. The concrete is that less the **Mount
  height**. If that's below zero, the layout fails, and the telescope is marked in the list and under
  Heights. **Fit under the roof** isn't offered if it would cause that.
- **In the model,** an aimed German mount's shaft is square to the tube and to the celestial pole, and
  the counterweight is never the higher end. Aimed due south or north, the tube is on its parking
  side.
- **The CSV** has the newer columns after the older ones. A fork's German entries are blank there, and
  dashes on the sheet.

## The lowest useful altitude

- **It's one entry for the whole layout,** in whole degrees from 0 to 60. A stored layout or a file
  that doesn't give it has 0. It never changes the verdict, a problem or a headroom.
- **Every share is a percentage of the sky above it,** by area. Above 0, the list, the sky panel, the
  curve and the sheet say so, as in "above 30°". It's the CSV's last column, even at 0.
- **The charts are plain gray below it.** Pointing there still aims, and says what's in the way. A
  target's path and hours still count from level.
- **The curve under Heights** has a point at every 20 cm, and one at the pier's own height.

## What it assumes

SPEC.md leaves these open, so check them against the real site.

- **A telescope turns about one pivot,** on a pier that's 30 cm square, and may point anywhere. So its
  swept space is a ball. A tube or a counterweight isn't checked against its own pier, since the
  entries don't give a mount's real shape. Whenever there's a telescope, Checks and the sheet say so, in
  a line that has no tick and isn't a problem.
- **A telescope parks level or upright.** Tilted parking, such as at the pole, isn't covered.
- **Touching is a collision,** and no safety margin is added. A layout also fails if a tube can reach
  a neighbor's pier, the floor or the line of a wall, even above that wall's top, or if two piers
  meet.
- **Headroom is measured straight up,** and a centimeter of it passes. A slope or the back gable may
  come nearer than that from the side.
- **The room is square to the compass,** and its pitched roof rolls along its peak. The gable that
  crosses the room comes down to a beam. The one at the back comes down to the walls, so it strikes a
  tube that parks over the end wall. A parked telescope is judged by one box round its pier and all
  its parts, with each side rounded outward to the centimeter.
- **The sky is seen from the pivot, with the roof open.** That goes for a German mount too, though its
  tube is off to one side. The width of the aperture is ignored. A neighbor blocks with its pier and
  all of its swept space, which is the worst case.
- **The ridge's height is an angle,** which is the same from every pier.
- **Shares are sampled** in 10,000 directions of equal area, all above the lowest useful altitude.
  A share is given to the hundredth, and is usually within a tenth of a point of the exact area, but
  can be about a quarter of a point off. Mountains behind a wall count as wall. A target's hours
  include daylight.
- **There are up to eight telescopes,** in a room of up to 30 m each way. A field says what its
  limits are when an entry is outside them.
- **Two telescopes may have the same name.** While a name is exactly the same as another's, its letter
  is added, as in "Kiang (A)", in every sentence, heading, button and screen reader's label. Nothing is
  added where the letter is already shown: in the list, on the floor plan, and in the sheet's tables
  and captions. The Name field, the saved file and the CSV add no letter either. So a name that's typed
  as "Kiang (A)" can read the same as a lettered one.
- **The CSV puts an apostrophe before a name that a spreadsheet would run as a formula,** so `=A1`
  becomes `'=A1`. The page and the saved file keep that name as typed.

## The rules, and how they're kept

The rules are in site/src/rules. All the proofs have these limits:

- They're about the simple shapes in "What it assumes". None says that a tube clears its own pier.
- They cover the figures and sentences that are worked out for a layout. That the screen, the sheet and
  the CSV show those, in the right places and for the current layout, is only tested. So is every
  drawing.
- They don't rule out a panic, which is an error that stops the work before it gives an answer.

**Telescopes whose swept spaces overlap are always flagged.**
- Proved: a telescope is flagged against a neighbor's swept space, a neighbor's pier, a named wall or
  the floor exactly when its own swept space touches or overlaps that, however slightly. The layout
  then fails. A pier is 30 cm square from the floor to the pivot.
- Proved: however a telescope turns about its pivot, its tube, dew shield, camera and counterweight
  stay in its swept space. That reaches the farthest rim of the tube or the counterweight, rounded up
  to the centimeter, and no further.
- Proved: two piers are flagged exactly when they touch or overlap, and the layout then fails.

**Every sampled direction is counted once, as open or as blocked by the nearest obstacle.**
- Proved: a telescope's obstacles are the walls, the roof, the mountains, each neighbor's swept space
  and each pier that rises above its pivot. It's never in its own way.
- Proved: given the distance to each obstacle, a direction goes to the nearest, and is open only if it
  meets none. Each share is the count of its directions, and the shares add up to exactly 100%.
- Only tested: that each share is the right size. That depends on each obstacle's shape, position and
  distance, on the heading that it's counted under, and on the samples evenly covering the sky above
  the lowest useful altitude. Tests compare those with known areas, with a slow sum of areas, and with
  a slow model that walks along lines of sight in random layouts. Random uneven ridges are tried just
  above and below their crests.

**The lowest useful altitude changes only the shares and the charts.**
- Proved: two layouts with the same room and telescopes have the same verdict, the same list of
  problems and the same headrooms.
- Only tested: that a share is of the sky above the altitude that's shown with it, that it's the same
  figure wherever it's shown, and that the curve goes through it.
- Only tested: that the entry changes nothing else in the layout, and that at 0° the samples are what
  they were before there was such an entry.

**A layout passes only if the roof clears every parked telescope along its whole travel.**
- Proved: in a layout that passes, the roof's slopes and gables touch no pier or parked part, wherever
  it has rolled to. The parts are the tube, the dew shield, the camera and the counterweight.
- Proved: the roof fails a layout only if it meets the box round a parked telescope, with the slopes
  rounded down to the centimeter. The box's top and sides are within half a centimeter of a part or the
  pier.
- Proved: the closing roof touches no pier or parked part before it stops. It's then either shut, or
  against the box of the first telescope in its way.
- Proved: headroom is exactly how far a pier has to rise for the roof to meet that box, for piers of
  0.40 to 4 m.
- Proved: for any headroom that's asked for, the pier that's worked out is the tallest that leaves it,
  up to 4 m. For Fit under the roof, it's withheld exactly when there's none or it's too low for the
  mount.
- Only tested: that the limit under Heights asks for 1 cm, and Fit under the roof for 5 cm.

**No layout passes with a pier that's lower than its mount.** This is proved.

**Every older layout opens, with the same verdict, headroom and shares.**
- Proved: an upgraded telescope has the pivot, the swept radius and the parked box that it had before,
  and its pier is never too low.
- Only tested: reading the older format, and the figures themselves. Three layouts are opened from a
  file and from storage, and compared with what the older page gave.

**What the page says.**
- Proved: the verdict is "Layout passes" exactly when there's a telescope, no swept space meets
  anything, no piers meet, none is too low for its mount and the roof meets no parked telescope's box.
  The list of problems has a sentence for each of those faults and for nothing else.
- Proved: the page says that the tubes swing clear, that the roof clears, or that it shut untouched,
  exactly when that's true of the swept spaces and the parked boxes. An empty floor gets neither of the
  first two. The first names the neighbors, the walls and the floor, and the second gives the least
  headroom.
- Only tested, on random layouts: that Checks and the sheet tick nothing else, and say that a tube isn't
  checked against its own pier.
- Proved: a row of the sheet has its telescope's name, position, pier, tube, equipment, parking,
  headroom, swept radius and concrete. Its Check names just the kinds of fault that the telescope has,
  and its shares add up to 100%.
- Proved: the label for a telescope has its letter added exactly when its name is shared, and two that
  share a name never get the same label.
- Only tested: the rest of the wording and figures in those sentences, including which telescope each
  names, that no problem is told twice, and that a row has its own telescope's letter and shares. The
  CSV hasn't been opened in a spreadsheet.
- Page tests read back the words, the figures, the marks on failing telescopes, where the roof comes to
  rest and some of the coordinates in the flat drawings. Under Heights, those include the walls'
  labels, each pier's place, the slopes and the gable. Both drawings' parked parts are read back. The
  tests also try dragging, touch, the keyboard, undo, files, two tabs and a phone's screen, and check
  that Checks is in sight at 1440 by 900.
- On A4, tests check that the sheet fits, that each heading lines up with its column and that the
  columns are apart. They also check that a length stays with its "m", and a point of the ridge line
  with its angle. Page breaks aren't tested, and have been looked at in just one printout.
- The 3D model's tubes, roof and walls are tested against their measurements, and its swept spaces'
  sizes and places against the building that's drawn round them. Random aims and latitudes test that a
  German mount's shaft is square and its counterweight low, and that each part stays in the swept space
  and comes to rest in its box. How they're painted has been checked mostly by eye.

**Reset and Open never replace anyone's work without their agreeing to it.**
- Proved: they replace a layout only after a yes, or after a check has found that no work would be
  lost.
- Only tested: that the check is right about what would be lost, the question's words, and giving way
  to another tab.

**A change to the room never moves a pier without a warning.**
- Proved: a warning is worked out exactly when the new room moves a pier.
- Only tested: that it's shown, and its names, distances and directions. Random runs of changes to the
  room, with Undo and Redo, compare it with the piers that were stored before and after.

**No field stores a number other than the one that was entered.** This is only tested. Random entries
whose meaning is known are typed or pasted into random fields, and twenty stray units and marks are
tried in every field.

**The page can be read in forced colors.** This is only tested, by test/forced_colors.mjs. It opens the
built page in Chromium's emulation of a light and a dark high-contrast theme, and measures pictures of
each tab and the sheet, for the example and for a layout that fails. Every letter and digit that isn't
in a field needs a contrast of 4.5 to 1 with what's behind it, at its strongest pixel. The selected row
needs 3 to 1 with the other rows, and the key's plain swatches have to be the chart's colors. Notices,
icons and the selection in the drawings were only looked at. No real system theme has been tried, and in
any theme one telescope can hide another's label.

**The same layout always gives the same sheet.** This is only tested, after a trial of the roof, a
change of selection and each other thing that the page remembers. Clicking a heading sorts that table's
rows, but only until the sheet is left.

**Checked at run time:** a layout from a file or from the browser's storage is refused if a
measurement is out of range, two telescopes share an id, a pier is outside the room, or a German mount
parks east or west. A file is also refused if it leaves out anything but the latitude, which is then
32.8° north, or the lowest useful altitude, which is then 0°. If either of those is misspelled, it
counts as left out, with no warning. A telescope from before there were mounts, which has no
`stet_version`, has to give none of the newer entries.

**Edits** are proved to keep the ids distinct and the piers indoors. Changing or removing a telescope
is proved to leave all else alone, and changing the room to move piers only as far as its walls need.
A new telescope is proved to have an id and a name of its own. Choosing a mount is proved to change
nothing else, but for turning a German one from east or west to north. That the controls ask for the
right edits is only tested.

## The code

In site/src, planner.stet holds the layout and its history, observing.stet what the telescopes see,
and rolling.stet the roof's trial run. wording.stet puts findings into words, and schedule.stet has the
sheet's rows. views/ has the panels and flat drawings, and model/ has the 3D model. Every number is
entered in views/number_field.stet, and read by rules/entry.stet.

The page uses Stet's look, data table, tabs, dialog, toasts, tooltips, shortcuts, icons, file button,
undo and gestures. It leaves out extra/zoomable, since a drag on the plan moves a pier and the whole
room is always shown, and extra/panes, since the columns have to stack on a phone. There are too few
commands to need a menu.
