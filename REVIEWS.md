# Reviews

## 2027-01-08, of bb13630

One small bug. I found no wrong verdict or headroom, no lost work and no panic.

### What I tried

All of it was on the built page, in Chromium, set to US English.

- 150 random layouts, with 658 telescopes, against geometry that I wrote separately. Every verdict,
  Check, headroom, swept radius and concrete height agreed, and the list agreed with the CSV. The shares
  agreed but for sampling, which is below.
- Odd entries in the number fields, and 27 odd files: cut short, doubled, nested, from another version,
  or with nulls, repeated keys or values out of range. Full and damaged storage, and two tabs at once.
- Reset, Open and Undo in turn. Typing and then clicking or dragging elsewhere, very quick clicks, a
  double click on Remove, and edits while the roof is shut.
- Eight telescopes in the largest room with 104 problems, where Add and Final sheet each took under
  half a second. Checks at 1440 by 900, a phone's width, and an A4 printout of eight telescopes, whose
  three pages break between tables.

### Bugs

1. **Lowest useful altitude takes "2,5" for 25°, with no warning.**
   - Input: in the example, type `2,5` into that field, key by key, and press Enter.
   - Right answer: it's refused and the field goes back to 0, as happens for `2.5`, since it takes only
     whole degrees. Latitude refuses the same keys, and says "You typed 2,5, which this field would take
     for 25."
   - What it did: it stored 25, and Ibex went from 28.19% to 0.50% hidden "above 25°". `1,5` likewise
     gives 15.

### For the owner to decide

README.md names the first four of these gaps.

1. **A telescope can pass while it's inside its own pier.** Make Ibex German, with a Saddle of 0.10 m,
   parked upright. The lower half of its tube is then 5 cm into the pier, and the page says "Layout
   passes" and "Every tube swings freely." The sheet doesn't say that this goes unchecked.
2. **The roof can pass much nearer than the headroom suggests.** Leave only Ibex, 7.38 m from the west
   wall and 2.70 m from the south, on a 2.00 m pier, with a tube 0.10 m wide that parks east. The back
   gable stops 2 cm from the tube's end, and the page says "0.35 m or more of headroom".
3. **A file's misspelled latitude or altitude is ignored.** One with `"lattitude": -30.2` opens at
   32.8° north with no warning, so a target's hours are for the wrong hemisphere. One with
   `"lowest_altitud": 30` opens at 0°.
4. **A share can be a quarter of a point from the exact area,** though it's shown to the hundredth.
   README.md said about a tenth, which 29 of my 658 telescopes exceeded. Leave only Ibex, on a 4 m
   pier, and set the ridge from north round to 2, 13, 2, 19, 18, 12, 18, 20, 18, 13, 2, 19, 3, 14, 14
   and 1°. The mountains hide 20.27%, and the page says 20.48%.
5. **A length with a spare zero is refused.** A Pier height of `1.900` gets "This isn't valid.", with no
   hint that `1.90` would do. So does a ridge of `12.50`.
6. **The CSV doesn't keep every name as typed,** as README.md says that it does. One that starts with
   `=`, `+`, `-` or `@` gets an apostrophe in front, so `+A` becomes `'+A`. That stops a spreadsheet from
   running it as a formula, so I'd keep it.

## 2027-01-08, of ae8133a

A second review of the same code, where the first didn't look. One more small bug. I found no wrong
verdict or headroom, no lost work and no panic. The first review's findings are still open.

### What I tried

All of it was on the built page, in Chromium.

- 50 random layouts, from pole to pole, against geometry that I wrote separately. All 919 aims at the
  chart named the right obstacle, and all 350 targets' hours agreed to within 2 minutes. Where the
  closing roof stops, the limit under Heights and Fit under the roof all agreed exactly.
- One session of 900 random edits, drags, keys, removals, Undos and Redos. The form always matched what
  was stored, Undo and Redo gave the right layout, and the list and Checks matched a fresh tab's.
- Pasted numbers, units, other scripts' digits, and leaving a bad entry by Tab or a click. Names in
  Tibetan, Hindi and Arabic, or with quotes, markup or emoji. Files with a byte-order mark or in another
  encoding. The browser's language set to German, Nepali and Arabic, though its number fields stayed
  English.
- Blocked storage, Back and reload in the middle of an entry, and another tab changing or removing the
  telescope that's being typed into.
- Simulated touch in all three drawings, eight window sizes from 320 to 1920 wide, sorting every column
  of the sheet, and printing while a notice is up.

Not tried: another browser, a real touch screen, a screen reader, or the CSV in a spreadsheet.

### Bugs

1. **Latitude takes a southern latitude for a northern one, with no warning.** It changes a target's
   path and hours, but no verdict or share, and a Himalayan site wouldn't meet it.
   - Input: in the example, trace Omega Centauri. Paste `−30.2` into Latitude, with the true minus sign
     (U+2212) that reference pages use, and press Enter.
   - Right answer: it's read as -30.2, and Ibex has a clear line for 13 h 41 min, as it does when that's
     typed with a hyphen. Or it's refused, as `32° 46′` is, with "You typed 32° 46′, which this field
     would take for 3246."
   - What it did: it dropped the sign, showed and stored 30.2° north, and said 1 h 38 min. Typing `30.2S`
     or pasting `30.2° S` also gives 30.2° north.

### For the owner to decide

README.md names the first three of these.

1. **A German mount's share can be several times too small,** since its sky is seen from the pivot. At
   30°, make Pika German with a Saddle of 0.40 m. It still has 0.97% hidden. From where its tube parks,
   0.49 m further east, 4.42% is hidden, as a fork there shows. The sheet doesn't say where the sky is
   seen from.
2. **Putting a wall back doesn't put the piers back.** Set West to east to 6.50 m, and then to 8.00 m
   again. Pika has gone from 6.60 to 6.35 m, the layout passes, and nothing has said that a pier moved.
   Only Undo restores it.
3. **A target's hours include daylight, and the page doesn't say so.** For Polaris, it says "Ibex has a
   clear line to it for 23 h 56 min."
4. **Undo keeps only 1,000 steps,** though README.md says that it lasts until a reload. Each arrow key's
   nudge is a step. Remove Ibex, which doesn't ask first, and nudge Pika 1,000 times: Undo can no longer
   bring Ibex back.
5. **In a light high-contrast theme, some text nearly vanishes.** With forced colors on, the selected
   telescope's name in the list is white on cream, and the chart's N, E, S and W are almost white on
   white. The shares' color key is blank.
