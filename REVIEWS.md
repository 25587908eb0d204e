# Reviews

## 2027-01-09, of 862db04

Three small bugs. I saw no panic, no slow case, and no break of the spec's four rules. Places are in
metres east and south of the sheet's north-west corner, and `surprise(n)` is in `site/src/samples.stet`.

**Tried on the built site,** in Chromium, by mouse, keys and touch: quick repeated clicks, Undo, Clear
choices, the ticket's case 3 through a reload, a link and Earlier towns, two tabs, full storage, links
that are cut short or have 50, 51 or bad choices, names in several scripts, rivers that loop or double
back, and markers on top of each other. A town with 12 markers, 100 names and 50 choices opened in
about a second.

**Tried in tests that I didn't keep:** 1,200 new towns, some with all their markers and bends on a coarse
grid. Each built block in turn was made a park, and kept its kerbs and, within a tenth, its area. Each
town then passed the audit with its parks built on.

### Bugs, worst first

1. **The page says what P will do to one block, and P changes another.**
   - Input: in Harbour town, click Park and then "Use the keyboard". Move the mouse, without clicking,
     onto the park at (365, 574). The page says "A park, 1,398 m², set aside for the town. Enter names
     it, P builds on it". Press P.
   - Right: P acts at the probe, as the ticket says, so the hint should be about what's at the probe.
   - Seen: the probe's block at (600, 470) loses its 18 lots and becomes a park, and that's saved. The
     park stays, and the page still says "P builds on it". Undo mends it, if the person notices.

2. **A house that faces the end of an avenue is taken for the avenue.**
   - Input: in Harbour town, zoom in where Albion Avenue ends against a side street. With the Park tool,
     click the house across that street, at (490.8, 476.3). That's 2 m inside its lot, and 14 pixels at
     full zoom. No paving is drawn there.
   - Right: its block becomes a park. The ticket says that clicking a lot does that, and README.md says
     that such an avenue doesn't show beyond the narrower street.
   - Seen: "That's a street. Choose a lot or a park", and nothing changes. Pointing there says "Albion
     Avenue". Harbour town has such a patch at six more avenue ends, as at (212.4, 630).

3. **A name of 28 letters is refused as too long, if its accents arrive as separate characters.**
   - Input: name the park at (365, 574) in Harbour town "Công viên Nguyễn Thượng Hiền", pasted in
     decomposed form (NFD). Three of its letters have two accents.
   - Right: it's accepted, as the composed form is. README.md says that a letter and its accent count as
     one character, however they're typed.
   - Seen: "A name can have 30 characters, and this has 31."

### For the owner to decide

README.md allows the first three, but each could hurt someone.

- **Should every large park be buildable?** In `surprise(701170)`, the park of 12,980 m² at (725, 290) is
  in one piece, with streets all round it. Clicking it says "That park is too awkward to build on". So
  does the one of 6,977 m² at (373, 315) in `surprise(700585)`. Neither is pinched into several parks,
  which is the limit that you accepted. Five of 480 surprises had an unbuildable park of over 5,000 m².
- **Should a choice be able to rename a street?** In `surprise(23)`, rename Peach Lane "My Lane" from the
  index, and make a park at (953, 469). Peach Lane drops out of the index, and with no warning, Palace
  Rampart is now called My Lane. Or name the lot at (363, 372) "Tansy Road", so that the page renames
  that road Honey Road, at G5. The same park then changes it to Holly Road.
- **Should a town be replaced when it can't be kept?** With the browser's storage full, I made a park
  and opened River bend. The page said "Your changes couldn't be saved on this device". But River bend
  was saved over my town, which wasn't in Earlier towns after a reload, and so was gone.
- **Should the probe keep its place?** Switching to another browser tab and back sends it to the middle
  of the view, so the next P acts there.
- **Should a name need a visible letter?** A zero-width space (U+200B) alone is accepted, and gets an
  entry in the index with nothing to read.

## 2027-01-09, a second review, of 61d94a6

Five more bugs, all in the controls or the drawing. I saw no panic, no slow case, and no break of the
spec's four rules. The code hasn't changed since the review above, so I didn't try its findings again.

**Tried on the built site,** in Chromium, with phones and touch emulated: small and sideways screens,
pinching with and without a tool, keys in menus, dialogs and fields, drags that start or end off the
sheet, every entry in Harbour town's index at two zooms and in three windows, 60 earlier towns, Back and
Forward, coming back to a page that another tab has changed, the same link twice, 14 pairs of names that
nearly match, and downloads with odd names and titles.

**Tried in tests that I didn't keep:** 1,200 new towns with scribbled water and the town's sliders at
their ends. The audit faulted just one, where an avenue's end shows about a metre beyond a kerb. In those
and 300 surprises, every indexed street, and every park of 400 m² or more, accepted a name.

### Bugs, worst first

1. **On a phone that's held sideways, the tools and the index can't be reached.**
   - Input: open the page on a touch screen of 800 × 304 pixels, which is about what a 360 × 800 phone
     has on its side, under the address bar. Choose Design or Index, and try to scroll down.
   - Right: the tools or the index can be seen, or scrolled to, as they can when it's upright.
   - Seen: the page ends at the two tabs, and their panel is 0 pixels high. So nobody can add a marker or
     read the index. The panel has 6 pixels at 667 × 331, and 20 at 800 × 360.

2. **The Delete key on an earlier town's bin removes a marker from the present town.**
   - Input: make a park in Harbour town, and open River bend. Click the marker at (200, 520). Open New
     town, Earlier towns, go by the arrows to the bin, "Delete Pencombe", and press Delete.
   - Right: it asks about deleting that town, or does nothing. The town behind the menu stays as it is.
   - Seen: the menu stays open, and Pencombe is still in it. River bend loses Grid 1, and goes from 1,396
     lots to 1,002, and that's saved. After a reload there's no Undo for it.

3. **A pinch changes the town, if the second finger lands beside a handle.**
   - Input: open Harbour town at 390 × 800, with no tool in hand. Put one finger 50 pixels left of the
     river's bend at (650, 400), on no handle. Put another 8 pixels right of it, just outside its dot.
     Spread each by 60 pixels.
   - Right: the plan zooms, as README.md says, and the town stays as it is.
   - Seen: it doesn't zoom. The bend moves to (849, 400), the town goes from 99 streets to 115, and that's
     saved. Harbour town has 15 handles on a plan that's some 380 pixels wide.

4. **At full zoom, choosing a street in the index may show none of it.**
   - Input: in Harbour town, at 1400 × 950, open Index, press Zoom in three times, and choose Alderman
     Avenue. Drapers Row does the same.
   - Right: the street comes into view. README.md says "Choose one to see it on the plan".
   - Seen: the plan moves to the middle of F3, and the whole avenue is out of view.

5. **A name with a flag or a joined emoji is stretched out of shape.**
   - Input: name a lot "🏴󠁧󠁢󠁳󠁣󠁴󠁿 Inn", with Scotland's flag, or "👨‍👩‍👧‍👦", the family of four.
   - Right: it's lettered at about its natural width, as other names are.
   - Seen: the first is nearly 3 times too wide, letters and all, and the second over 5 times, which makes
     it a smear. The download has the same, on its plan and in its index.

### For the owner to decide

- **Should a shortened name count as taken?** In Harbour town, name Regent Avenue "Victory Av". The page
  already letters Victory Avenue that way, and goes on doing so, so two avenues read the same on the plan.
  The index tells them apart. Also, the plan says "Bobbin Wk", but a search for that finds no street.
- **Should a pinch with a tool in hand zoom?** It does with Park and Name. With Shoreline or River, one
  finger's path replaces the old one, which took Harbour town from 1,700 lots to 659. Grid adds a marker.
- **Should a stroke count if it starts just off the paper?** With River in hand, a drag from the desk
  right across the sheet draws nothing, and the page doesn't say why.
- **Should the page fit a screen 320 pixels wide?** It needs 356, so Regrow is cut off, and the page
  scrolls sideways.
