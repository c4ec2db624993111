# Telescopes Under One Roof

This is a floor planner for an observatory where several telescopes share a roof that rolls away. It
checks that their tubes can't collide and that the roof can shut over them. It also charts the sky
that each one loses to the walls, the open roof, its neighbors and the mountains.

The planner is a web page with no server. It's written in Stet, whose pages are experimental, and it
has been tried only in Chromium. To start it, run this with Node 22.15 or later, and open the
address that it prints.

    stet run --watch

## A worked example

A first visit shows the example layout, which has four telescopes in a room of 8.00 by 5.40 m. The
page says "Layout passes". Ibex is selected, and 28.19% of its sky is hidden. If you've already made
changes, **Reset** and a reload bring you back to that. Press Enter after each entry below.

1. **Enter the site.** The **Building** tab has the room and its roof, which we'll keep. Under
   **Ridge line**, enter `20` at **S**, for mountains that rise 20° in the south. Ibex now has
   28.86% hidden.
2. **Place a pier.** Go to **Floor plan**, and enter `5.70` in **From west wall**. Two swept spaces
   turn red, and **Checks** says "Ibex and Pika can swing into each other." Enter `4.50` instead.
   The layout passes again, and Ibex has 28.65% hidden.
3. **Raise it to gain sky.** Go to **Heights**, and enter `2.30` in **Pier height**. Only 26.79% is
   hidden, but Checks says "The roof strikes Ibex, which parks 0.06 m too high." Press **Close the
   roof** to watch that happen: "The roof strikes Ibex after 3.85 m of its 8.50 m."
4. **Lower it until the roof shuts.** Press **Fit under the roof**. The pier becomes 2.20 m, with
   26.89% hidden, and the roof rolls on until it says "The roof is shut, and touched nothing."
5. **Get the sheet.** Enter `0.45` in **Mount height**, which leaves 1.75 m of concrete to pour.
   Press **Final sheet**, which you can print or download as CSV. Its tables include these figures,
   with lengths in meters and the hidden share in percent.

| Telescope      | East | North | Pier | Concrete | Headroom | Check  | All hidden |
|----------------|-----:|------:|-----:|---------:|---------:|--------|-----------:|
| A Ibex         | 4.50 |  1.70 | 2.20 |     1.75 |     0.05 | Passes |      26.89 |
| B Snow Leopard | 2.30 |  3.30 | 1.80 |     1.80 |     0.35 | Passes |      27.75 |
| C Kiang        | 5.60 |  3.80 | 1.70 |     1.70 |     0.52 | Passes |      31.75 |
| D Pika         | 6.60 |  1.40 | 1.50 |     1.50 |     0.79 | Passes |      37.22 |

You can also drag the piers and the ridge in their drawings. Point at the sky chart to aim the
telescopes and learn what's in the way, or choose a target below it to see how long that's in view.

## What it assumes about a real site

SPEC.md leaves these things open, so check them against your site.

- **The room is square to the compass,** and its pitched roof rolls along its peak. The gable that
  crosses the room comes down to a beam. The back gable comes down to the walls, so it strikes a
  tube that parks over the end wall.
- **A telescope turns about one pivot, and may point anywhere.** So its swept space is a ball, which
  reaches the farthest point of anything that moves, rounded up to the centimeter. Its pier is 30 cm
  square, from the floor to the pivot.
- **A tube or a counterweight isn't checked against its own pier,** since the entries don't give a
  mount's real shape. Whenever there's a telescope, Checks and the sheet say so, in a line that has
  no tick and isn't a problem.
- **Touching is a collision,** and no safety margin is added. A wall counts even above its top.
- **A telescope parks level or upright,** and never tilted toward the pole. The roof has to clear
  one box round its pier and all its parked parts, with each side rounded outward to the centimeter.
- **Headroom is measured straight up,** and a centimeter of it passes. A slope or the back gable may
  come nearer than that from the side.
- **The sky is seen from the pivot, with the roof open,** even though a German mount's tube is off
  to one side. The aperture's width is ignored. A neighbor blocks with its pier and all of its swept
  space, which is the worst case.
- **The ridge is an angle at each of sixteen points of the compass,** and is the same from every
  pier. Mountains behind a wall count as wall.
- **Shares are sampled** in 10,000 directions of equal area. A share is given to the hundredth. It's
  usually within a tenth of a point of the exact area, but can be about a quarter of a point off.
- **A target's hours include daylight.**

## What is proved, and what is only tested

A proof covers every layout, while a test tries only some. This is how SPEC.md's three rules stand.

| Rule | Proved | Only tested |
|-|-|-|
| Overlapping swept spaces are always flagged. | The rule is proved. | The marks on the screen are tested. |
| Each sampled direction is counted once, as open or as blocked by the nearest obstacle. | The rule is proved, given each obstacle's distance. | The distances and the samples' spread are tested, and so the size of each share is too. |
| A layout passes only if the roof clears every parked telescope along its whole travel. | The rule is proved. | The drawings of the roof are tested. |

Every proof has three limits. It's about the simple shapes above. It covers what's worked out for a
layout, but not that the screen, the sheet or the CSV shows that in the right place and for the
current layout. And it doesn't rule out a panic, which is an error that stops the work before
there's an answer.

**These things are proved of collisions.**

- A telescope is flagged against a neighbor's swept space, a neighbor's pier, a named wall or the
  floor exactly when its own swept space touches that. Two piers are flagged exactly when they touch
  or overlap. Any such flag fails the layout.
- However a telescope turns, its tube, dew shield, camera and counterweight stay in its swept space,
  which is less than a centimeter larger in radius than they need.

That a flagged telescope's swept space turns red in the drawings is only tested.

**These things are proved of the sky.**

- A telescope's obstacles are the walls, the roof, the mountains, each neighbor's swept space and
  each pier that rises above its pivot. It's never in its own way.
- A direction goes to the nearest obstacle, and is open only if it meets none. Each share is the
  count of its directions, and the shares add up to exactly 100%.

Each obstacle's shape and place, and the heading that it's counted under, are only tested. The tests
compare them with known areas, and with slow models that sum areas and walk along lines of sight.

**These things are proved of the roof.**

- In a layout that passes, the slopes and gables touch no pier or parked part, wherever the roof is.
- The roof fails a layout only if it meets a parked telescope's box, with the slopes rounded down to
  the centimeter. The box's top and sides are within half a centimeter of a part or the pier.
- The closing roof touches no pier or parked part before it stops. It's then either shut, or against
  the box of the first telescope in its way.
- Headroom is exactly how far a pier has to rise for the roof to meet that box, for piers of 0.40 to
  4 m. For any headroom that's asked for, the pier that's worked out is the tallest that leaves it,
  up to 4 m.

## The other rules

These are only tested, except where they're said to be proved.

### Telescopes

- A layout has up to eight telescopes, in a room of up to 30 m each way.
- **Dew shield** and **Camera** lengthen the tube's front and back, at its full width. **Parks**
  says where the front points.
- A fork holds the bare tube's middle at the pivot, and a German mount holds it to one side.
  **Saddle** is from the pivot to the tube's near side. **Counterweight** is from the pivot to the
  far end of a cylinder 20 cm across, which is opposite the tube and square to it. A fork remembers
  those two and **Tube parks on**, but doesn't show or count them.
- A German mount parks with its shaft level and running east–west, so it can't point east or west.
  Choosing German turns those to north in the same step. It's proved that choosing a mount changes
  nothing else.
- In the 3D model, an aimed German mount's shaft is square to the tube and to the celestial pole,
  and the counterweight is never the higher end. Aimed due south or north, the tube is on its
  parking side.
- **Pier height** is to the pivot, and the concrete is that less the **Mount height**. It's proved
  that no layout passes if that's below zero. Such a telescope is marked in the list and under
  Heights.
- The limit under Heights leaves 1 cm of headroom, and **Fit under the roof** leaves 5 cm. It's
  proved that the fit is withheld exactly when there's no such pier, or it would be too low for its
  mount.
- A new telescope is proved to get an id and a name of its own, but you may give two the same name.
  Their letters are then added, as in "Kiang (A)", in every sentence, heading, button and screen
  reader's label. It's proved that a label has a letter exactly when its name is shared, and that
  namesakes' labels differ. No letter is added where one is already shown, or in the Name field, the
  saved file or the CSV. So a name that's typed as "Kiang (A)" can read the same as a lettered one.

### The lowest useful altitude

- It's one entry for the whole layout, from 0° to 60°, and every share is a percentage by area of
  the sky above it. It's proved never to change the verdict, a problem or a headroom. That entering
  it changes nothing else in the layout is only tested.
- Above 0°, the list, the sky panel, the curve and the sheet say so, as in "above 30°". The charts
  are gray below it, but pointing there still aims. A target's path and hours always count from
  level.
- A share is the same figure wherever it's shown. The curve under Heights goes through it, and has
  another point at every 20 cm.

### Checks and the sheet

- It's proved that the verdict is "Layout passes" exactly when there's a telescope and no collision,
  roof strike or low pier. The list of problems is proved to have a sentence for each such fault,
  and no other.
- It's proved that the page says that the tubes swing clear, that the roof clears, or that it shut
  untouched, exactly when that's true. An empty floor gets neither of the first two. The first names
  the neighbors, the walls and the floor, and the second gives the least headroom. Tests check that
  nothing else is ticked.
- A row of the sheet is proved to have its telescope's name, measurements, headroom, swept radius
  and concrete, a Check that names just its kinds of fault, and shares that add up to 100%.
- The rest of the wording and its figures are only tested. That includes which telescope a sentence
  names, that no problem is told twice, and that a row has its own letter and shares.
- The same layout always gives the same sheet. It shows the roof open, and leaves the planner's roof
  as it was. Clicking a heading sorts that table, until the sheet is left.
- The sheet fits on A4, with its columns apart and under their headings. No line breaks between a
  length and its "m", or a point of the ridge and its angle.
- The CSV's columns go from a telescope's position and tube to its shares, and then to its equipment
  and concrete. The last is the lowest useful altitude, even at 0°. A fork's German entries are
  blank there, and dashes on the sheet. A name that a spreadsheet would run as a formula gets an
  apostrophe in the CSV alone, so `=A1` becomes `'=A1`.

### Entering numbers

- A field takes an entry at its exact value, or refuses it with a notice and goes back. Nothing is
  rounded: lengths are to the centimeter, the latitude and the ridge to a tenth of a degree, and the
  lowest useful altitude to the degree. A spare zero, as in "1.900", is taken. If an entry is
  outside a field's limits, the notice gives them.
- The field's own unit may follow, as in "1.90 m" or "30°", and "=", "≈" or "~" may come first. Any
  other unit or word is refused. That includes a latitude's N or S, where the notice says that south
  is negative.
- A true minus (−) and any script's digits are read. A comma is a decimal point, so "1,9" is 1.90 m.
  A comma before three or more digits is refused.
- Up and Down step a length by 1 cm, the latitude by 0.1° and the altitude by 1°, from whatever is
  in the field. They don't step the ridge's fields.

### Editing and Undo

- Edits are proved to keep the ids distinct and the piers indoors, and changing or removing a
  telescope to leave all else alone. That the controls ask for the right edits is only tested.
- A wall that moves in pushes piers ahead of it, in the same step to undo. It's proved that they
  move only as far as they have to, so a wall that moves out leaves them where they are.
- It's proved that a warning is worked out exactly when a wall moves a pier. It names each
  telescope, says how far and which way it went, and says that Undo puts it back. Each press of Down
  is a step with its own warning. Redo warns again, as it does of any step that does just what
  moving the walls would.
- Undo keeps the last 1,000 steps, until the page is reloaded or another tab makes a change. Outside
  a field, Ctrl+Z undoes and Ctrl+Shift+Z redoes.
- In a drawing, Enter or Space selects a pier, and the arrow keys move it by 5 cm, or by 1 cm with
  Shift. On the sky chart they aim by 5° or 1°. Escape drops a drag.

### Storage and files

- The browser keeps one layout, which all its tabs share. If a tab has missed another's changes, its
  next edit is refused, and it shows the newer layout. A browser that's killed can lose the last
  minute's edits, so use **Save** to keep a file, which **Open** reads.
- **Reset** and **Open** ask before they replace a layout, unless it's the example or is the same as
  its replacement. It's proved that they go ahead only after a yes or after that check, but the
  check itself is only tested. Cancel and Escape change nothing, and going ahead is one step to
  undo. If another tab changes the layout meanwhile, the question goes, nothing is replaced, and a
  notice says why until it's dismissed.
- Each layout is checked as it's read, and a bad file is refused without any question. A layout is
  refused if a measurement is out of range, two telescopes share an id, a pier is outside the room,
  or a German mount parks east or west.
- A file has to give every entry but two. If the latitude is left out or misspelled, it's 32.8°
  north, and the lowest useful altitude is likewise 0°, with no warning. A stored layout has the
  same defaults.
- Older layouts open from a file or from storage, with the same verdict, headroom and shares. A
  telescope with no `stet_version` gets a fork with nothing added, and parks north for N–S and east
  for E–W. In a file, it may not give a mount's entries, a dew shield or a camera. It's proved to
  keep its pivot, swept radius and parked box, and never to be too low for its mount. Reading it is
  only tested.

### Screens

- Every screen fits a phone. On a wide screen, such as 1440 by 900, Checks stays in sight, and the
  form above it scrolls if there isn't room for both.
- In a high-contrast theme, the selected telescope's row has the theme's highlight, with a contrast
  of 3 to 1 against the other rows. The drawings, the shares' key and the telescopes' letters keep
  their own colors and backgrounds. Text outside the fields has a contrast of 4.5 to 1 at each
  letter's strongest pixel. In any theme, one telescope can hide another's label.

Some things have only been looked at: the 3D model's painting, the sheet's page breaks, and the
notices, icons and drawings' selection in high contrast. High contrast is tested in Chromium's
emulation, and not in a real system theme. The CSV hasn't been opened in a spreadsheet.

## The code

    stet prove           # proves the claims
    stet test            # runs the tests, some of them in Chromium
    stet test --scripts  # also measures the page in high contrast
    stet release         # writes the site to site/dist

| In site/src | What it has |
|-|-|
| rules/ | The layout, each `Change` to it, the checks, the sky and the reading of entries and files, with their claims |
| planner.stet | The layout that's being planned, and `apply`, which makes a `Change` |
| planner/ | Storage and other tabs, history, the question before Reset or Open, the selection and dragging |
| observing.stet, rolling.stet | What the telescopes see, and the roof's trial run |
| wording.stet, schedule.stet | The findings in words, and the rows of the sheet and the CSV |
| app.stet, views/ | The page, its panels and its flat drawings, with number_field.stet for every number |
| model/ | The 3D model |

A file's tests are beside it, and helpers.tests has what the page tests share. Spec functions, such
as `roof.covers`, and the tests' slow models look like copies of the code that they check. Keep them
separate, or one slip would change both.

The page uses Stet's look, data table, tabs, dialog, toasts, tooltips, shortcuts, icons, file
button, undo and gestures. It leaves out extra/zoomable, since a drag on the plan moves a pier and
the whole room is always shown, and extra/panes, since the columns have to stack on a phone. There
are too few commands to need a menu.
