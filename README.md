# Streets Around a Roundabout

A page for doodling imaginary towns. Place a few markers that say "streets run straight here" or
"streets circle there", and draw a shoreline and a river. The page blends their directions and grows
a town plan, with avenues, side streets, building lots, parks, bridges and an index of streets.

It's written in Stet, whose pages are experimental. It has only been tried in Chromium.

    stet run --watch     # serves it at http://127.0.0.1:8080
    stet test            # some of the page's tests need Chromium
    stet test --scripts  # also opens the built site, from a subfolder
    stet prove
    stet release         # writes the site to site/dist

## Using it

- **Grid** (G) or **Circle** (C), and then click the plan, or drag to size and turn the marker. The
  town spreads as far as its markers reach. There can be twelve.
- **Shoreline** (S) or **River** (R), and then drag across the plan. There's one of each, so drawing
  another replaces it. A stroke starts on the paper, and both run straight on past their ends.
- Drag any marker or bend, and the streets follow. With the keyboard, Tab to one, move it with the
  arrows, and remove it with Delete. Escape gives up a drag. **Add a bend** splits the longest stretch
  of the shoreline or river that's selected.
- A reach handle that would be off the sheet is pinned at its edge. Pressing it changes nothing, and
  dragging it brings the rim to the pointer, within 80 to 480 m of the marker.
- **Regrow** (N) grows another town from the same markers. The last 200 changes can be undone.
- Point at a lot, a park or a street to read about it. With the keyboard, Tab past the markers to the
  probe, and move it with the arrows, or faster with Shift. Enter and P act at the probe. Their hint is
  only beside the probe's own reading, and leaves out a key that would be refused there.
- Scroll or pinch to zoom. When a second finger lands, whatever the first had begun is given up, even on
  a slider, and your tool stays in hand. Nothing is then edited until every finger has lifted.
- **Index** hides the markers and lists the streets and your places. Choose one to mark it on the plan,
  and go to its square.
- **Share** downloads the plan and its index as an SVG file, or copies a link. The town that you're
  working on is kept in the browser, but Undo doesn't outlast a reload, or a change in another tab.
- A town that a link or **New town** replaces is kept too, under **New town**, **Earlier towns**. That
  leaves out an untouched sample or blank sheet, and an untouched surprise that New town replaces.
  Those that share a name are listed with a number after it, from the oldest, which has none. A number
  is skipped if another town there is really called that. The bin beside each, which the arrows reach
  too, deletes it once you've confirmed. Delete or Backspace on the bin asks too. Nothing else drops one.
- If a town belongs in Earlier towns and can't be saved there, the page says that it would be lost, and
  only replaces it if you say yes. One that's there already needs no question. If the town changes while
  you're being asked, as it may in another tab, the question is withdrawn or asked again. After a no, a
  link has to be opened again.
- While a menu or a question is open, no shortcut reaches the town behind it.
- On a sideways phone, from 640 × 300 pixels, the panels are beside the plan. Upright, they're under it.

## Your own names

- **Name** (T), and then click a street, a lot, or a park of 400 m² or more. Enter on the probe does the
  same, and so does the pencil beside the entry that's chosen in the index. Enter confirms, and Escape
  cancels. The same box respells or removes a name, and each change is one step of Undo.
- A name has 1 to 30 characters, once its spaces are tidied, and a town can have 100. Capitals and
  accents are shown as typed, even on an avenue, but ignored in comparing, ordering and searching.
  One of yours that's on something else is refused.
- A street that the page would give one of your names, even one that's waiting, gets an unused first
  word and keeps its last. Nothing else about the town changes.
- A name remembers where you pointed, and which way a street ran there. From the index, that's a point
  of the street in its listed square. Each time that the town grows, a name that was given to

  | | may take |
  |-|-|
  | a bridge | a bridge within 150 m |
  | another street | an indexed street, not a bridge, with a stretch within 40 m and 45° of that way |
  | a park | a park of 400 m² or more, within 150 m |
  | a lot | a lot within 40 m |

  The closest pair is settled first, then the closest left, and ties go to the older name. Distances are
  in whole millimetres, to the middle line of the nearest stretch that suits, or to the nearest ground.
- A name that gets nothing waits under **Not on the plan**, and the Index tab says how many do. It
  returns when it can. Remove it there, or move it by typing it on something else.
- Your names are lettered in full, in bold blue, and the page's lettering moves or goes. One with no room
  on its thing is beside it, with a line to it. A named lot's house is blue. Named parks and lots are
  listed under **Places**. The download has all this, but not the waiting names.
- Names go with the town through reloads, links and Earlier towns. A link whose names repeat, or break
  the limits, is damaged.

Where the ticket left it open:

- Where you point, another thing may be as near as the one that you chose, as at a junction. The name
  then remembers a nearby point of your choice where that isn't so.
- A moved name keeps its age. But typing a waiting name over another of yours respells that other one,
  which keeps its own place and age, and the waiting one is then gone from the list.
- If the town changes while you're typing, as it may in another tab, the name is refused.
- A click outside the box does nothing. A letter and its accent count as one character, though a second
  accent may not (see Limits). ß, æ and ø compare as ss, ae and o.
- The download has fewer columns if one of your names needs wider ones.

## Your own parks

- **Park** (P), and then click a lot to make its whole block a park, or a park to build on it. P on the
  probe does the same. Each click is one step of Undo. One that can't be carried out changes nothing,
  and the page says why.
- A choice remembers where you clicked, and whether you wanted a park or houses. It replaces your earlier
  choices in that block. Each time that the town grows, the block at that place is what you chose, and
  if it holds several choices, the newest wins.
- A choice is kept while it can't be applied: when its place is paved or in no block, or when it asks for
  houses on a block that's too small, thin or awkward for them.
- A block that's already what you chose stays as the page made it. Pointing at a park of yours says
  "chosen by you". Your names, the counts and the download follow the town as you've changed it.
- A choice moves no street, and changes no lot, house, park or tree outside its own block. But it may
  move or change a street's name, and a name that has to move still makes its new house blue.
- A town can have 50 choices, and a link with more is damaged. The Design tab says how many there are,
  and **Clear choices** drops them all, as one step of Undo. They go with the town through reloads, links
  and Earlier towns.

Where the ticket left it open:

- The tool stays in your hand until you put it down, by Escape, **Done** or its own button. Meanwhile a
  double click is two clicks, and doesn't zoom.
- A block that's too small, thin or awkward for lots can't be built on, whoever asks, and an awkward
  one may be large. A roundabout's island can, and so can a block that was set aside for its size.
  A block's lots don't depend on where in it you clicked.
- The index keeps its rule. So a street that's all under other streets' paving is listed only while a lot
  fronts it, and a choice can change that. A street that gave up its name to yours may then get another
  first word.
- A scrap that holds a choice of a park says "chosen by you" too, but still can't be built on.
- A click on a plan whose streets are about to change, as just after Regrow, is refused.

## The rules that it keeps

The proofs hold for any design whose town finishes growing. They're about the town as it's worked out,
and not about how it's drawn. Three things are only tested, in every rule below:

- **Measuring.** The proofs trust the code that finds blocks and kerbs, measures lengths and areas, and
  says whether a place is paved or inside an outline.
- **The page.** That covers the controls, what's shown and downloaded, Undo, and that your names and
  choices outlast reloads, links and Earlier towns.
- **The joins between the steps.** The page grows its own town, applies your choices, and then settles
  your names. Each step has its own proofs. That the first step takes no notice of your choices and
  names isn't proved.

| Rule | What's proved | What else is only tested |
|-|-|-|
| The streets form one network | Every road can be reached from every other. The step that makes sure of this drops only the roads that can't be reached from the first one. | That no district is left out in this way, and that roads cross only at junctions |
| Every lot fronts a street | Each lot has a side of 4 m or more with both ends on one kerb of a road, to within half a metre. It's at least 80 m², and 5 m in breadth, which is its area divided by its longest span. | That lots fill their block, stay dry and keep off the paving |
| A block too small or thin for a lot is a park | A block under 400 m², or 12 m in breadth, is a park. Any other that the page picks for building gets lots, if it fronts a street and you didn't choose a park there. A park is only called too small or thin if it is, and only called awkward if it's neither. | That the page picks nearly all the good blocks for building. An awkward park may be large, and look fit to build on |
| Every park has ground | Each park has some unpaved ground inside it. For a block that you make a park, that's checked each time. A place that the page picks for a park is dropped only if no such ground is found. | That the search misses no ground, that the ground can be seen on the plan, and that the outline follows the kerbs |
| Each street that can be seen is in the index once, with a square that it crosses | A street is listed exactly once if a lot fronts it, or if part of its middle line is found clear of other streets' paving. No other street is listed, and the list is in order. The street passes through its listed square. | That the search misses no such part, and that a square is printed with the right letter and number |
| Different streets have different names | Each street that's traced, and each bridge or country road that's added under a new name, gets a name that no other has. | That a street keeps its name when it's cut at junctions, and that only one piece of a split bridge does |
| The river is bridged where the detours are longest | Every junction on a quay is tried. Of those where a clear way over is found, the next bridge goes to the one with the longest way round, and no way at all counts as longest. There's a next bridge exactly when that's 200 m or more. | Finding a clear way over, measuring the way round, and that as many bridges are built as you wanted |
| Every bridge crosses water, and only bridges do | Nothing | That each has water under it, and never runs over 60 m without any, that no country road's paving has water under it, and that no other street's middle line has |
| A town that's replaced is kept | Adding a town to Earlier towns puts it first, and drops none. Deleting one drops no other. No two are listed by the same title. | Which towns are added, which number each gets, and that one is only deleted after a yes. That a town which can't be saved there is only replaced after a yes |
| A pinch, or a shortcut in a menu, never changes the town | Nothing | Pinches on the board's handles and buttons, with each tool, and on sliders, all by emulated touch. Every letter, Delete and Backspace, in each menu and question |
| Each of your names is waiting, or on one thing and in the index once | Each is either waiting or listed once, for the thing that it's on. Naming a street leaves it in the index, under the same square. Giving, respelling or removing a name keeps all your others, and where you pointed for them, except one that's spelled like it. | That a new name lands on what you chose and moves no other, that a park or lot is in its listed square, and which names are refused |
| No two things share a name in the index | No two entries have the same name, ignoring capitals and accents, and nothing has two entries. The page uses none of your names, and renames a street only if its name is taken. That your own names differ, and keep to the limits, is checked whenever they're read or changed. | What counts as a capital or an accent, and that renaming one street doesn't change the name that another gets |
| The closest pair is settled first | A name only goes on a thing that's found within its reach. It misses such a thing only if it has one that's at least as close, or if a closer name has that thing, or an older one that's as close. Where names go depends only on the names and the town as it is now. | Finding what's within reach |
| A choice changes only its own block | Applying your choices moves no street, and changes no lot or park in a block that holds no choice. With no choices, it changes nothing. This doesn't cover the index or the names of streets, which a choice can change, as "Your own parks" says. | Which block has the strip between an outline and the kerb, and that other blocks' houses and trees are drawn as before |
| The newest choice in a block wins | If that's for a park, the block is a park "chosen by you", and one that was a park already keeps its outline. If it's for houses, a built block stays as it is, and a park gets lots if ground that's fit for them is found there. | That such ground is found. It's never looked for in a park that's too small, thin or awkward. Also that a new park covers its block, and that a block's lots don't depend on where you clicked |
| A click turns its block into what it isn't | It adds one choice at that place, and drops just your earlier ones in that block. It asks for houses only where they can be built. Once the town is drawn, a click in a block is refused only if houses can't be built there, or if 50 choices are elsewhere. The limit of 50 is checked whenever choices are read or changed. | Telling whether the block is a park now, and so which to ask for. Also the reasons given for a refusal, and that a click is refused while the streets are about to change |
| A design always gives the same streets, names, index, lots and bridges | Nothing | The pinned designs are compared with fingerprints of their towns, and two are opened on the page from links |

Those designs are in `site/src/golden/towns.txt`. If that test fails, somebody's town has changed, so
mend the code and leave the file alone. Parks, trees and houses aren't part of that rule.

Designs have no version. So a town is first drafted as it always was, and then mended. A mend leaves
every other street's course, name and square, and every lot. Only the further bridges that were wanted
may come or go, as it changes the count. That's only tested, on the pinned towns and one with a village.

Nothing is proved about tracing the streets, about the drawing, or about the controls, or that growing
a town never fails. If it does, the page says so. Page tests read the drawn streets, lots, names,
index, scale and figures back, and `site/src/tests/audit` checks whole towns by slow, plain means. It
looks for a missed bridge only where the other quay is squarely opposite. Plain models check where names
settle and what choices do. The rules below for outlines, houses and corners are only tested, by that
audit. `test/built_site.mjs` opens a link in the built site from a subfolder, makes a growth fail,
chooses parks faster than they can be drawn, fills the storage, and measures a download with the widest
names. The layout on sideways screens, and that the hint offers just what the keys do, are only tested.

That your names are lettered in full, and clear of other lettering, is only tested. If the whole sheet
had no room for one, it would be printed over others.

## Parks, houses and corners

- A place that paving covers completely is part of a junction. It isn't a block or a park, so it's
  neither counted nor drawn. A scrap with any ground between its kerbs is a park, however small.
  One that its kerb line would hide, being under about a metre across, is shown by a green dot.
- A street whose whole middle line is under other streets' paving, and that no lot fronts, is part of
  its junction too, even if one of those others is. It's paved, but has no name or lettering, and isn't
  counted or indexed. Pointing there names the nearest street that has a name.
- A park's outline follows its kerbs, and its area is measured within them. Ground that roads pinch
  into pieces is a park for each piece. An outline may stand up to 3 m back from the outside of a bend.
- No bare paper shows inside a block. Between a round kerb and a square corner, the ground has the colour
  of gardens, or of the park. It isn't part of any lot, and isn't measured.
- Lots and parks keep off every street's paving, to within half a metre. Within 15 m of a junction of
  streets of different widths, the paving may cover up to 3 m of a corner. Where they merge at a very
  slight angle, that can reach a little further, as it did in one of 10,200 audited towns.
- Every lot has one house, in one piece, which stands inside the lot and within 5 m of its front. No
  house covers more than 500 m², and the rest of the lot is garden. Where one would be larger, it's cut
  back to 20 m wide, at the middle of the front, or wider if the lot is very shallow there.
- A street is paved, and edged by its kerb line, all the way round a corner. An avenue that ends against
  a narrower street doesn't show beyond it, even at a slant, and doesn't stop short of it. Where its last
  few metres run along that street, its own width can show, as it did in one of some 6,000 audited towns.

## Limits

The owner has chosen to leave these as they are.

- A block whose ground is pinched is all park, however much of it could be built on.
- A lot's front may be on a thin tail of it.
- Paving may cover up to 3 m of a lot's corner, near a junction.
- A looped shoreline's ends run straight on, so it makes a wedge of sea as well as an island or a lake.
- An awkward park may be large, and look fit to build on.
- A choice of park or houses may move one of your names to another street, or change a street's name.
- The probe starts afresh, in the middle of the view, whenever you come back to it, except from naming.
- A name may be invisible, or match the shortened lettering of another street.
- A stroke that starts off the paper draws nothing.
- The page needs 356 pixels' width.

These four bugs are left too. REVIEWS.md has an example of each.

- A house that faces the end of an avenue may be taken for the avenue, when you point or click there.
- A letter with two accents counts as two characters if they arrive separately, so a name that would fit
  may be refused.
- At full zoom, choosing a street in the index may show none of it.
- A name with a flag or a joined emoji is stretched out of shape, on the plan and in the download.

## What the brief left open

- Some good blocks are parks too: a roundabout's island, a very large block, and a few by chance. So is
  the rare block whose kerbs are too tangled to set lots along.
- Districts that lie apart are joined by country roads, with a bridge wherever one meets water. The
  bridges that hold a town together are built even if fewer were wanted.
- A marker that others enclose, with none of their streets within its reach, grows a district on the
  ground that it would have alone, less any within 12 m of their kerbs. A country road joins it to the
  nearest street, and the open ground round it is countryside, and not a park. If their streets do come
  within its reach, it's a part of that town, with no rim or country road of its own.
- A bridge may run for up to 60 m at a stretch with no water under it. Where it would run further,
  it lands 11 m from the water, and a country road goes on along the same course. Each piece has its own
  name, and the first bridge has the one that was drafted. One with no water at all is a country road.
- Dead ends are cut back, except for the roads that leave the sheet. A district of under 4,000 m² isn't
  built, and a circle gets a roundabout only if there's dry room for one.
- One of the page's names is shortened on the plan, or left off, where its street has no room. It's still in the index.

## The code

It's all in `site/src`. `rules/` has the rules and their proofs. `growth/` proposes a town, in the
stages that `growth/plan.stet` lists. `parks/` applies your choices to it, `naming/` settles your names on
it, and each has its own proofs. `drawing/` turns it all into ink. `atlas.stet` runs those four in a worker,
and `page/` has the state and the views.

The page uses Stet's look, icons, zoomable, gestures, undo, tabs, menus, dialog, toasts, tooltips and shortcuts.
It leaves out data_table and combobox, since the index is a list in two columns, like a printed one, that
stays in view and has only one order. It leaves out panes, since the side panel has one useful width.
`page/pinch.stet` gives pinches to zoomable's rules itself, since a handle or a tool keeps its finger from
the frame.
