# Reviews

## 2027-01-08, of bb13630

One small bug. I found no wrong verdict or headroom, no lost work and no panic.

### What I tried

All of it was on the built page, in Chromium, set to US English.

- 150 random layouts, with 658 telescopes, against geometry that I wrote separately. Every verdict,
  Check, headroom, swept radius and concrete height agreed, and the list agreed with the CSV. The shares
  agreed but for sampling, which is below.
- Odd entries in the number fields, and 27 odd files: cut short, doubled, nested, from another version,
  or with nulls, repeated keys or values out of range. Full and damaged storage, and two tabs at once.
- Reset, Open and Undo in turn. Typing and then clicking or dragging elsewhere, very quick clicks, a
  double click on Remove, and edits while the roof is shut.
- Eight telescopes in the largest room with 104 problems, where Add and Final sheet each took under
  half a second. Checks at 1440 by 900, a phone's width, and an A4 printout of eight telescopes, whose
  three pages break between tables.

### Bugs

1. **Lowest useful altitude takes "2,5" for 25°, with no warning.**
   - Input: in the example, type `2,5` into that field, key by key, and press Enter.
   - Right answer: it's refused and the field goes back to 0, as happens for `2.5`, since it takes only
     whole degrees. Latitude refuses the same keys, and says "You typed 2,5, which this field would take
     for 25."
   - What it did: it stored 25, and Ibex went from 28.19% to 0.50% hidden "above 25°". `1,5` likewise
     gives 15.

### For the owner to decide

README.md names the first four of these gaps.

1. **A telescope can pass while it's inside its own pier.** Make Ibex German, with a Saddle of 0.10 m,
   parked upright. The lower half of its tube is then 5 cm into the pier, and the page says "Layout
   passes" and "Every tube swings freely." The sheet doesn't say that this goes unchecked.
2. **The roof can pass much nearer than the headroom suggests.** Leave only Ibex, 7.38 m from the west
   wall and 2.70 m from the south, on a 2.00 m pier, with a tube 0.10 m wide that parks east. The back
   gable stops 2 cm from the tube's end, and the page says "0.35 m or more of headroom".
3. **A file's misspelled latitude or altitude is ignored.** One with `"lattitude": -30.2` opens at
   32.8° north with no warning, so a target's hours are for the wrong hemisphere. One with
   `"lowest_altitud": 30` opens at 0°.
4. **A share can be a quarter of a point from the exact area,** though it's shown to the hundredth.
   README.md said about a tenth, which 29 of my 658 telescopes exceeded. Leave only Ibex, on a 4 m
   pier, and set the ridge from north round to 2, 13, 2, 19, 18, 12, 18, 20, 18, 13, 2, 19, 3, 14, 14
   and 1°. The mountains hide 20.27%, and the page says 20.48%.
5. **A length with a spare zero is refused.** A Pier height of `1.900` gets "This isn't valid.", with no
   hint that `1.90` would do. So does a ridge of `12.50`.
6. **The CSV doesn't keep every name as typed,** as README.md says that it does. One that starts with
   `=`, `+`, `-` or `@` gets an apostrophe in front, so `+A` becomes `'+A`. That stops a spreadsheet from
   running it as a formula, so I'd keep it.
