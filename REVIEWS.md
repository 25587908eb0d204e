# Reviews

## 2027-01-09, of 862db04

Three small bugs. I saw no panic, no slow case, and no break of the spec's four rules. Places are in
metres east and south of the sheet's north-west corner, and `surprise(n)` is in `site/src/samples.stet`.

**Tried on the built site,** in Chromium, by mouse, keys and touch: quick repeated clicks, Undo, Clear
choices, the ticket's case 3 through a reload, a link and Earlier towns, two tabs, full storage, links
that are cut short or have 50, 51 or bad choices, names in several scripts, rivers that loop or double
back, and markers on top of each other. A town with 12 markers, 100 names and 50 choices opened in
about a second.

**Tried in tests that I didn't keep:** 1,200 new towns, some with all their markers and bends on a coarse
grid. Each built block in turn was made a park, and kept its kerbs and, within a tenth, its area. Each
town then passed the audit with its parks built on.

### Bugs, worst first

1. **The page says what P will do to one block, and P changes another.**
   - Input: in Harbour town, click Park and then "Use the keyboard". Move the mouse, without clicking,
     onto the park at (365, 574). The page says "A park, 1,398 m², set aside for the town. Enter names
     it, P builds on it". Press P.
   - Right: P acts at the probe, as the ticket says, so the hint should be about what's at the probe.
   - Seen: the probe's block at (600, 470) loses its 18 lots and becomes a park, and that's saved. The
     park stays, and the page still says "P builds on it". Undo mends it, if the person notices.

2. **A house that faces the end of an avenue is taken for the avenue.**
   - Input: in Harbour town, zoom in where Albion Avenue ends against a side street. With the Park tool,
     click the house across that street, at (490.8, 476.3). That's 2 m inside its lot, and 14 pixels at
     full zoom. No paving is drawn there.
   - Right: its block becomes a park. The ticket says that clicking a lot does that, and README.md says
     that such an avenue doesn't show beyond the narrower street.
   - Seen: "That's a street. Choose a lot or a park", and nothing changes. Pointing there says "Albion
     Avenue". Harbour town has such a patch at six more avenue ends, as at (212.4, 630).

3. **A name of 28 letters is refused as too long, if its accents arrive as separate characters.**
   - Input: name the park at (365, 574) in Harbour town "Công viên Nguyễn Thượng Hiền", pasted in
     decomposed form (NFD). Three of its letters have two accents.
   - Right: it's accepted, as the composed form is. README.md says that a letter and its accent count as
     one character, however they're typed.
   - Seen: "A name can have 30 characters, and this has 31."

### For the owner to decide

README.md allows the first three, but each could hurt someone.

- **Should every large park be buildable?** In `surprise(701170)`, the park of 12,980 m² at (725, 290) is
  in one piece, with streets all round it. Clicking it says "That park is too awkward to build on". So
  does the one of 6,977 m² at (373, 315) in `surprise(700585)`. Neither is pinched into several parks,
  which is the limit that you accepted. Five of 480 surprises had an unbuildable park of over 5,000 m².
- **Should a choice be able to rename a street?** In `surprise(23)`, rename Peach Lane "My Lane" from the
  index, and make a park at (953, 469). Peach Lane drops out of the index, and with no warning, Palace
  Rampart is now called My Lane. Or name the lot at (363, 372) "Tansy Road", so that the page renames
  that road Honey Road, at G5. The same park then changes it to Holly Road.
- **Should a town be replaced when it can't be kept?** With the browser's storage full, I made a park
  and opened River bend. The page said "Your changes couldn't be saved on this device". But River bend
  was saved over my town, which wasn't in Earlier towns after a reload, and so was gone.
- **Should the probe keep its place?** Switching to another browser tab and back sends it to the middle
  of the view, so the next P acts there.
- **Should a name need a visible letter?** A zero-width space (U+200B) alone is accepted, and gets an
  entry in the index with nothing to read.
