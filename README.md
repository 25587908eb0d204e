# Streets Around a Roundabout

This is a web page for doodling imaginary towns. You place a few markers that say "streets run straight
here" or "streets circle there", and draw a shoreline and a river. The page blends their directions and
grows a town plan, with avenues, side streets, building lots, parks, bridges and an index of streets.
You can then name things, choose your parks, and share the town.

It's written in Stet, whose pages are experimental, and it has only been tried in Chromium.

## Make a first town

Run this in the project's folder, and open http://127.0.0.1:8080.

    stet run --watch

On a first visit you'll see the sample called Harbour town, whose plan is titled Pencombe. It has
99 streets, 1,700 lots, 9 parks and 4 bridges. To make a town of your own:

1. Choose **New town**, and then **Blank sheet**. Only countryside is left.
2. Choose **Circle**, and click the top left corner of square D4. A roundabout grows there, with
   streets round it.
3. Choose **Grid**, and click the top left corner of square F4. Straight streets join the curved ones.
4. Choose **River**, and then **Place it for me**. A river runs between the markers, and is bridged.

You now have a town of about 55 streets and 550 lots, and **Index** lists the streets. Its names and
exact counts are left to chance, and **Regrow** tries again. Drag a marker, and the streets follow.

## What is proved, and what is only tested

It's proved that the streets form one network, that every lot fronts a street, and that a block too small
or thin for a lot is a park. It's also proved that each street that can be seen is in the index once, with
a square that it crosses. Other proofs cover bridges, your names, your parks and Earlier towns.

The proofs hold for any design whose town finishes growing. They're about the town as it's worked out,
and they trust the code that finds blocks and kerbs, measures lengths and areas, and says whether a place
is paved or inside an outline. That code is only tested, and so are the tracing of streets, the drawing,
the controls, Undo, saving, links and the download. "What each proof covers", below, has the details.

    stet prove           # proves the claims
    stet test            # runs the tests, some of which need Chromium
    stet test --scripts  # also opens the built site
    stet release         # writes the site to site/dist

## The rules

### Designing

- To place a marker, choose **Grid** (G) or **Circle** (C), and click the plan, or drag to size and turn
  it. A town can have twelve, and spreads as far as they reach.
- To draw water, choose **Shoreline** (S) or **River** (R), and drag across the plan. There's one of each,
  so drawing another replaces it, and both run straight on past their ends. **Add a bend** splits the
  longest stretch of the one that's selected.
- Drag any marker or bend to move it. Escape gives up a drag. With the keyboard, Tab to one, move it with
  the arrows, and remove it with Delete.
- A reach handle that would be off the sheet is pinned at its edge. Pressing it changes nothing, and
  dragging it brings the rim to the pointer, within 80 to 480 m of the marker.
- **Regrow** (N) grows another town from the same markers. If a town can't be grown, the page says so.
- The last 200 changes can be undone, but Undo doesn't outlast a reload, or a change in another tab.
  Each edit of your names or choices is one change.
- While a menu or a question is open, no shortcut reaches the town behind it.

### Looking

- Point at a lot, a park or a street to read about it. With the keyboard, Tab past the markers to the
  probe, and move it with the arrows, or faster with Shift. Enter names what's at the probe, and P uses
  the Park tool there. Their hint is only beside the probe's own reading, and leaves out a key that would
  be refused.
- Scroll, pinch or double-click to zoom, up to eight times. When a second finger lands anywhere, whatever
  the first had begun is given up, even on a slider, and you keep the tool and the selection that you had.
  Nothing is then edited until every finger has lifted.
- **Index** hides the markers, and lists the streets and your places. Choosing one marks it on the plan,
  and goes to its square.
- The panels are under the plan on an upright phone, and beside it on a sideways one of 640 × 300 pixels
  or more.

### Keeping and sharing

- The town that you're working on is kept in the browser. **Share** downloads its plan and index as an
  SVG file, or copies a link.
- Your names and choices go with the town through reloads, links and Earlier towns. A link is damaged if
  its names repeat, or if its names or choices break their limits.
- A town that a link or **New town** replaces is kept under **New town**, **Earlier towns**. That leaves
  out an untouched sample or blank sheet, and an untouched surprise that New town replaces.
- If such a town isn't there already and can't be saved there, the page says that it would be lost, and
  only replaces it if you say yes. A link to the same town needs no question. If the town changes while
  you're being asked, as it may in another tab, the question is withdrawn or asked again. After a no, a
  link has to be opened again.
- Earlier towns that share a name are listed with a number after it, from the oldest, which has none.
  A number is skipped if another town there is really called that.
- Only the bin beside an earlier town deletes it, and only once you've confirmed. The arrows reach the
  bin, and Delete or Backspace on it asks too.

### The plan

A design always gives the same streets, names, index, lots and bridges. Parks, trees and houses aren't
part of that rule.

**Streets**

- The streets form one network. Districts that lie apart are joined by country roads, and dead ends are
  cut back, except for the roads that leave the sheet.
- A district of under 4,000 m² isn't built, and a circle gets a roundabout only if there's dry room.
- A marker that others enclose, with none of their streets within its reach, grows a district on the
  ground that it would have alone, less any within 12 m of their kerbs. A country road joins it to the
  nearest street, and the open ground round it is countryside, and not a park. If their streets do come
  within its reach, it's a part of that town, with no rim or country road of its own.
- A street is paved, and edged by its kerb line, all the way round a corner. An avenue that ends against
  a narrower street neither stops short of it nor shows beyond it, even at a slant. In the rare case that
  its last few metres run along that street, its own width can show.
- Each street has its own name, and is in the index once, with a square that it crosses. The page shortens
  one of its names on the plan, or leaves it off, where the street has no room.
- But a street whose whole middle line is under other streets' paving, and that no lot fronts, is part of
  a junction, even if one of those others is too. It's paved, but isn't named, lettered, counted or
  indexed. Pointing there names the nearest street that has a name.

**Bridges**

- Only a bridge has water under its middle line, and no country road has any under its paving.
- The river is bridged where the detours are longest. Bridges that hold a town together are built even if
  fewer were wanted.
- A bridge may run for up to 60 m at a stretch with no water under it. Where it would run further, it
  lands 11 m from the water, and a country road goes on along the same course. Each piece has its own
  name, and the first bridge keeps the original one. One with no water at all is a country road.

**Blocks, lots and houses**

- A block under 400 m², or 12 m in breadth, is a park, and so is the rare awkward one whose kerbs are too
  tangled to set lots along. The page also sets aside a roundabout's island, a very large block, and a
  few blocks by chance.
- A place that paving covers completely is part of a junction, and is neither counted nor drawn as a
  block. A scrap with any ground between its kerbs is a park, however small. One that its kerb line would
  hide, being under about a metre across, is shown by a green dot.
- A park's outline follows its kerbs, though it may stand up to 3 m back from the outside of a bend, and
  its area is measured within them.
- No bare paper shows inside a block. Between a round kerb and a square corner, the ground has the colour
  of gardens, or of the park. It isn't part of any lot, and isn't measured.
- Lots and parks keep off every street's paving, to within half a metre, except as "Limits" says.
- Every lot fronts a street, and has one house, in one piece, which stands inside it and within 5 m of its
  front. The rest is garden. A house that would cover more than 500 m² is cut back to 20 m wide, at the
  middle of the front, or wider if the lot is very shallow there.

### Your own names

- Choose **Name** (T), and click a street, a lot, or a park of 400 m² or more. The pencil beside the
  index's chosen entry opens the same box, which also respells or removes a name. Enter confirms, Escape
  cancels, and a click outside does nothing.
- A town can have 100 names. Each has 1 to 30 characters once its spaces are tidied, and a letter and its
  accent count as one. Capitals and accents are shown as typed, even on an avenue, but are ignored in
  comparing, ordering and searching, where ß, æ and ø count as ss, ae and o.
- A name is refused if it's one of yours that's on something else. It's also refused if the town changes
  while you're typing, as it may in another tab, unless only its title or your other names have changed.
- A street that the page would give one of your names, even one that's waiting, gets an unused first
  word and keeps its last. Nothing else about the town changes.
- A name remembers where you pointed, and which way a street ran there. If another thing is as near, as
  at a junction, it remembers a nearby point of your thing where that isn't so. From the index, it
  remembers a point of the street in its listed square. Each time that the town grows:

  | A name that was given to | may take |
  |-|-|
  | a bridge | a bridge within 150 m |
  | another street | an indexed street, not a bridge, with a stretch within 40 m and 45° of that way |
  | a park | a park of 400 m² or more, within 150 m |
  | a lot | a lot within 40 m |

  The closest pair is settled first, then the closest left, and ties go to the older name. Distances are
  in whole millimetres, to the middle line of the nearest stretch that suits, or to the nearest ground.
- A name that gets nothing waits under **Not on the plan** until it can return, and the Index tab says how
  many do. You can remove it there, or move it by typing it on something else, and it keeps its age. But
  typing it over another of yours respells that other one, which keeps its own place and age, and the
  waiting one is then gone.
- Your names are lettered in full, in bold blue, and the page's lettering moves or goes. One with no room
  on its thing is beside it, with a line to it, and is only printed over others if the whole sheet is
  full. A named lot's house is blue, and named parks and lots are listed under **Places**.
- The download has all this, but not the waiting names. It has fewer columns if a name needs wider ones.

### Your own parks

- Choose **Park** (P), and click a lot to make its whole block a park, or a park to build on it. The tool
  stays in your hand until you put it down, by Escape, **Done** or its own button. Meanwhile a double
  click is two clicks, and doesn't zoom.
- A block that's too small, thin or awkward for lots can't be built on, but one that the page set aside
  can. A block's lots don't depend on where in it you clicked.
- A click that can't be carried out changes nothing, and the page says why. That includes a click on a
  plan whose streets are about to change, as just after Regrow.
- A choice remembers where you clicked, and whether you wanted a park or houses. It replaces your earlier
  choices in that block. Each time that the town grows, the block at that place is what you chose, and if
  it holds several choices, the newest wins.
- A choice is kept while it can't be applied, because its place is paved or in no block, or because it
  asks for houses where they can't be built.
- A block that's already what you chose stays as the page made it. Pointing at any park that you chose,
  even a scrap, says "chosen by you". Your names, the counts and the download follow your choices.
- A choice moves no street, and changes no lot, house, park or tree outside its own block. But a name that
  has to move makes its new house blue, and the index may change, as "Limits" says.
- A town can have 50 choices. The Design tab says how many there are, and **Clear choices** drops them all.

## Limits

- Ground that roads pinch into pieces is a park for each piece, however much of it could be built on.
- An awkward park may be large, and look fit to build on.
- A lot's front may be on a thin tail of it.
- Within 15 m of a junction of streets of different widths, paving may cover up to 3 m of the corner of a
  lot or a park. Very rarely, where they merge at a slight angle, it reaches a little further.
- A looped shoreline makes a wedge of sea as well as an island or a lake, since its ends run straight on.
- A street that's all under other paving is listed only while a lot fronts it, which a choice can change.
  So a choice may move one of your names to another street, or give another first word to a street that
  gave up its name to yours.
- The probe starts afresh, in the middle of the view, whenever you come back to it, except from naming.
  Its description for screen readers is a general one, and doesn't follow the hint.
- A name may be invisible, or match the shortened lettering of another street.
- A stroke that starts off the paper draws nothing.
- The page needs to be 356 pixels wide.

There are also four known bugs, shown here in Harbour town.

- A house that faces the end of an avenue may be taken for the avenue. Pointing at the one 490.8 m east
  and 476.3 m south of the sheet's top left corner says "Albion Avenue", and Park refuses it.
- A letter with two accents counts as two characters if they arrive separately. The name
  "Công viên Nguyễn Thượng Hiền" has 28, but in decomposed form (NFD) it's refused as having 31.
- At full zoom, choosing a street in the index may show none of it. In a window of 1400 × 950 pixels,
  press Zoom in three times and choose Alderman Avenue. The plan goes to F3, and the avenue is out of view.
- A name with a flag or a joined emoji is stretched out of shape, on the plan and in the download. A lot
  that's named "👨‍👩‍👧‍👦" is lettered over five times too wide.

## What each proof covers

Growing a town, applying your choices and settling your names each have their own proofs. The joins
between them are only tested, as is that growing ignores your choices and names, and never fails.

| Subject | What's proved | What's only tested |
|-|-|-|
| The network | Every road can be reached from every other, and only roads that can't be reached from the first are dropped. | That no district is dropped, and that roads cross only at junctions |
| Lots | Each has a side of 4 m or more with both ends within half a metre of one kerb. It's at least 80 m², and 5 m in breadth, which is its area divided by its longest span. | That lots fill their block, stay dry and keep off the paving |
| Blocks | A small or thin block is a park. Any other that the page picks for building gets lots, if it fronts a street and you didn't choose a park. A park is only called small or thin if it is, and awkward if it's neither. | That the page picks nearly all the good blocks |
| Parks | Each has unpaved ground, which for a block that you make a park is checked each time. One that the page picks is dropped only if no such ground is found. | That the search misses none, that it can be seen, and that the outline follows the kerbs |
| The index | A street is listed once, in order, if a lot fronts it or part of its middle line is found clear of other paving. No other is listed, and each crosses its square. | That the search misses no such part, and that squares are printed correctly |
| Streets' names | Each street that's traced, and each bridge or country road that's added under a new name, gets a name that no other has. | That a street keeps its name when it's cut at junctions, and that only one piece of a split bridge does |
| Bridges | Every junction on a quay is tried. Of those with a clear way over, the next bridge goes to the one with the longest way round, and no way counts as longest. There's a next bridge exactly when that's 200 m or more. | Finding a clear way, measuring the way round, how many are built, and all the rules about water |
| Earlier towns | Adding a town puts it first, and drops none. Deleting one drops no other. No two are listed by one title. | Which are added, their numbers, and asking first |
| Keeping your names | Each is either waiting or listed once, for the thing that it's on, and a street keeps its square. Giving, respelling or removing one keeps your others and their places, except one that's spelled like it. | That a new name lands on what you chose and moves no other, a place's square, and which names are refused |
| Names that clash | No two entries share a name, whatever its capitals and accents, and nothing has two. The page uses none of your names, and renames a street only if its name is taken. That your names differ, and keep to the limits, is checked whenever they're read or changed. | What counts as a capital or an accent, and that renaming one street doesn't affect another |
| Settling names | A name only takes a thing that's found within reach. It misses one only if it has another as close, or a closer name has it, or an older one as close. This depends only on the names and the present town. | Finding what's within reach |
| Applying choices | No street moves, and no lot or park changes in a block without a choice. With no choices, nothing changes. The newest in a block wins. A park that you choose is marked as yours, and keeps any outline that it had as a park. Choosing houses leaves a built block alone, and gives a set-aside park lots if fit ground is found. | Finding that ground, which block has the strip beside a kerb, that a new park covers its block, that lots don't depend on the click, and other blocks' houses and trees |
| A click of Park | It adds one choice, drops just your earlier ones in that block, and asks for houses only where they can be built. In a block of a drawn town, it's refused only if they can't, or if 50 choices are elsewhere. That limit is checked whenever choices are read or changed. | Telling whether the block is a park now, the reasons given, and refusing while the streets are changing |

Every other rule is only tested, and touch is only emulated. An audit checks whole towns by slow, plain
means, though it looks for a missed bridge only where the other quay is squarely opposite.

## The code

It's all in `site/src`. `design.stet` has all that a person decides, and `atlas.stet` runs four steps on
that, in a worker. `growth/` grows the page's own town, `parks/` applies your choices, `naming/` settles
your names, and `drawing/` turns it all into ink. `rules/` has the rules that every town keeps, and
`geometry/` does the measuring.

`page/` has the state and the views. There, `studio` holds the design and its history, `earlier_towns`
replaces a town, and `press` keeps the plan up to date. `board` shows it, `viewport` zooms it, `pointer`
and `pinch` hear the mouse and fingers, and `reading` says what's pointed at.

Designs have no version, so `growth/works.stet` drafts roads in one fixed way, and mends them afterwards.
A mend leaves every lot, and every other street's course, name and square, though further bridges that were
wanted may come or go. If the test of the designs pinned in `golden/towns.txt` fails, somebody's town has
changed, so mend the code and leave that file alone.

A module's own tests and plain models are beside it. The page's tests are in `tests/`, which has a folder
for each part of "The rules", and also `audit/` and `helpers/`. At the project's top, `test/built_site.mjs`
tries what only the built site shows, such as a subfolder, a failed growth and storage that's really full.

The page uses Stet's look, icons, zoomable, gestures, undo, tabs, menus, dialog, toasts, tooltips and
shortcuts. It leaves out data_table and combobox, since the index is a printed list with one order, and
panes, since the side panel has one useful width. It follows pinches itself, since a handle or a tool
keeps its finger from zoomable.
