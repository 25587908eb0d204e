@import "stet/look";

@palette { color: #a8442a; gray: warm }

:root {
  --font-heading: "Iowan Old Style", "Palatino Linotype", Palatino, "Liberation Serif", Georgia, serif;
  --radius: 6px;
  --side: 21rem;
  --found: #b5179e;
  --own: light-dark(#14429b, #9dbdff);
  --pencil: #175cc4;
  --desk: light-dark(#ddd5c4, #211d19);
  --chrome: light-dark(#fbf8f0, #191614);
}

.app {
  display: grid;
  grid-template: "bar bar" auto "main side" minmax(0, 1fr) / minmax(0, 1fr) var(--side);
  height: 100dvh;
  background: var(--chrome);
}

.top-bar {
  grid-area: bar;
  display: flex;
  align-items: center;
  justify-content: space-between;
  gap: 0.5rem 1rem;
  padding: 0.5rem 1rem;
  border-bottom: 1px solid var(--border);
}
.top-bar h1 { margin: 0; font-size: 1.3rem; font-weight: 500; letter-spacing: 0.01em; }
.actions { display: flex; align-items: center; gap: 0.25rem; }
.actions .primary { margin-left: 0.4rem; }

.earlier-town { display: grid; grid-template-columns: minmax(0, 1fr) auto; }
.earlier-town > :first-child { overflow-wrap: anywhere; white-space: normal; }

main { grid-area: main; position: relative; z-index: 1; container-type: size; background: var(--desk); touch-action: none; }

aside {
  grid-area: side;
  display: flex;
  flex-direction: column;
  min-height: 0;
  border-left: 1px solid var(--border);
}
aside h2 { margin: 0; font-size: 1.1rem; font-weight: 600; }
.panel { flex: 1; overflow-y: auto; }
.panel section { --gap: 0.7rem; padding: 1rem; }
.panel section:focus { outline: none; }
.panel section + section { border-top: 1px solid var(--border); }

.figures { display: grid; grid-template-columns: repeat(4, 1fr); margin: 0; padding: 0.8rem 1rem; }
.figures div { display: flex; flex-direction: column-reverse; text-align: center; }
.figures dt { color: var(--muted-foreground); font-size: 0.78rem; font-weight: 400; }
.figures dd { margin: 0; font: 1.45rem var(--font-heading); }

.slider span, .slider output { grid-row: 1; }
.slider span { grid-column: 1; }
.slider { grid-template-columns: 1fr auto; gap: 0.15rem; }
.slider output { grid-column: 2; color: var(--muted-foreground); font-variant-numeric: tabular-nums; font-weight: 400; }
.slider input { grid-column: 1 / -1; width: 100%; }

/* The sheet is as large as fits on the board. */
.sheet {
  position: relative;
  width: min(100cqw - 1.5rem, (100cqh - 1.5rem) * 1264 / 1004);
  aspect-ratio: 1264 / 1004;
  background: #faf5e8;
  box-shadow: 0 1px 6px rgb(40 25 10 / 0.3);
  user-select: none;
}
.sheet > svg { position: absolute; inset: 0; width: 100%; height: 100%; }

.zoomable .zoomable-buttons { inset: 0.6rem 0.6rem auto auto; flex-direction: column; }
.zoomable .zoomable-buttons button { border: 1px solid var(--border); background: var(--chrome); }

.found-square { fill: none; stroke: var(--found); stroke-width: 1.5; stroke-dasharray: 6 4; }
.found-street, .pointed-street { fill: none; stroke: var(--found); stroke-linecap: round; stroke-linejoin: round; }
.found-street { stroke-width: 10; opacity: 0.35; }
.pointed-street { stroke-width: 7; opacity: 0.2; }
.found-ground { fill: none; stroke: var(--found); stroke-width: 2; stroke-linejoin: round; }
.pointed-ground { fill: var(--found); fill-opacity: 0.25; stroke: var(--found); stroke-width: 1; }

.finding {
  position: absolute;
  bottom: 1rem;
  left: 50%;
  display: flex;
  flex-wrap: wrap;
  align-items: baseline;
  justify-content: center;
  gap: 0 0.6rem;
  width: max-content;
  max-width: 92%;
  margin: 0;
  padding: 0.35rem 0.8rem;
  border: 1px solid var(--border);
  border-radius: 8px;
  background: var(--chrome);
  box-shadow: 0 2px 8px rgb(0 0 0 / 0.2);
  pointer-events: none;
  translate: -50%;
}
.finding b { font: 600 1rem var(--font-heading); }
.finding span, .finding small { color: var(--muted-foreground); font-size: 0.85rem; }
.finding small { font-style: italic; }

/* The name box is over the side panel, so that what's being named can be seen. */
.name-box { inset: 4rem 0.5rem auto auto; width: 20rem; margin: 0; padding: 1rem; }
.name-box::backdrop { background: rgb(0 0 0 / 0.08); backdrop-filter: none; }
.name-box p { margin: 0; font-size: 0.85rem; overflow-wrap: anywhere; }

aside [role="tablist"] { flex: none; margin: 0; }
aside [role="tab"] { flex: 1; justify-content: center; }
aside .panel { margin: 0; padding: 0; }

.index { columns: 9rem; column-gap: 0.5rem; margin: 0 -0.3rem; padding: 0; list-style: none; }
.index li { position: relative; display: flex; margin: 0; break-inside: avoid; }
.index .plain {
  display: flex;
  align-items: baseline;
  flex: 1;
  gap: 0.25rem;
  min-width: 0;
  min-height: 0;
  padding: 0.2rem 0.3rem;
  border-radius: 4px;
  font: 0.86rem/1.25 var(--font-heading);
  text-align: left;
}
.index .plain::before { content: ""; flex: 1; order: 1; border-bottom: 1px dotted var(--muted-foreground); }
.index .square { order: 2; font-variant-numeric: tabular-nums; }
.index .name { min-width: 0; overflow-wrap: anywhere; }
.index .own .plain, .waiting li span { color: var(--own); font-weight: 700; }
.index .rename { flex: none; width: 1.6rem; min-width: 0; height: auto; min-height: 0; padding: 0; }
.index:empty { display: none; }
.index .plain:hover { background: var(--accent); }
.index li .plain[aria-pressed="true"] { background: var(--found); color: white; }

.waiting { --gap: 0.3rem; padding-bottom: 0.5rem; border-bottom: 1px solid var(--border); }
.waiting ul { margin: 0; padding: 0; list-style: none; }
.waiting li { display: flex; align-items: center; justify-content: space-between; margin: 0; }
.waiting li span { min-width: 0; font-family: var(--font-heading); overflow-wrap: anywhere; }

.tools { display: grid; grid-template-columns: repeat(3, 1fr); gap: 0.3rem; }
.tools button { flex-direction: column; gap: 0.3rem; height: auto; padding: 0.6rem 0; font-size: 0.8rem; }
.tools svg { width: 1.35rem; height: 1.35rem; }
.choices { display: flex; align-items: center; justify-content: space-between; gap: 0.5rem; }
.choices button { flex: none; }
.chips { display: flex; flex-wrap: wrap; gap: 0.35rem; }
.chips button { border-radius: 1rem; }
:is(.tools, .chips) button[aria-pressed="true"] { border-color: var(--pencil); background: var(--pencil); color: white; }
.panel p { margin: 0; font-size: 0.85rem; }
.bridges { margin: 0; padding: 0; list-style: none; }
.bridges li { display: flex; align-items: baseline; justify-content: space-between; margin: 0; }
.bridges span { font-family: var(--font-heading); }

.prompt { position: absolute; inset: auto 1rem 0.8rem; z-index: 1; display: flex; justify-content: center; pointer-events: none; }
.prompt p {
  display: flex;
  align-items: center;
  gap: 0.75rem;
  margin: 0;
  padding: 0.5rem 0.9rem;
  border-radius: 8px;
  background: #2b211b;
  box-shadow: 0 2px 10px rgb(0 0 0 / 0.3);
  color: #fffcf3;
}
.prompt button { flex: none; pointer-events: auto; }

/* Grips and guides stay the same size on the screen, however far the plan is enlarged. */
.overlay { pointer-events: none; will-change: transform; }
.guide, .stroke { fill: none; stroke: var(--pencil); stroke-linecap: round; stroke-linejoin: round; }
.guide { stroke-width: calc(2px / var(--zoom)); stroke-dasharray: calc(7px / var(--zoom)); }
.guide.reach { fill: rgb(23 92 196 / 0.05); }
.stroke { stroke-width: calc(5px / var(--zoom)); }
.veil { fill: #faf5e8; opacity: 0.72; }
.flow-crosses { stroke: var(--pencil); stroke-width: 1.1; stroke-linecap: round; }
.armed { cursor: crosshair; }
.armed .grip { opacity: 0.45; pointer-events: none; }

.grip {
  --size: 0.95rem;
  position: absolute;
  display: grid;
  place-content: center;
  width: var(--size);
  min-width: 0;
  height: var(--size);
  min-height: 0;
  padding: 0;
  border: 2px solid var(--pencil);
  border-radius: 50%;
  background: white;
  box-shadow: 0 1px 4px rgb(0 0 0 / 0.35);
  color: var(--pencil);
  cursor: grab;
  scale: calc(1 / var(--zoom));
  translate: -50% -50%;
  transition: none;
}
.grip::after { content: ""; position: absolute; inset: -0.6rem; border-radius: 50%; }
.grip.centre { --size: 2rem; }
.grip.rim { --size: 1.15rem; border-radius: 3px; }
.grip.selected { border-color: white; background: var(--pencil); color: white; }

.probe {
  position: absolute;
  width: 1.1rem;
  min-width: 0;
  height: 1.1rem;
  min-height: 0;
  padding: 0;
  border: 2px solid var(--found);
  border-radius: 50%;
  background: radial-gradient(var(--found) 2px, transparent 2.5px);
  box-shadow: 0 0 0 2px white;
  pointer-events: none;
  scale: calc(1 / var(--zoom));
  translate: -50% -50%;
  transition: none;
}
.probe:not(:focus) { opacity: 0; }

/* A new town is drawn in the order that it grew: avenues, side streets, blocks, and then names. */
@keyframes trace { from { stroke-dasharray: 0 3000; } to { stroke-dasharray: 700 3000; } }
@keyframes appear { from { opacity: 0; } }
@media (prefers-reduced-motion: no-preference) {
  .printed path[data-street] { animation: trace 0.7s ease-in backwards; }
  .printed path[data-street="side_street"] { animation-delay: 0.15s; }
  .printed :is(.garden, .lawn, .park, .tiny_park, .lot, .parapet) { animation: appear 0.3s 0.55s backwards; }
  .printed :is(.tree, [class$="house"], .caption, .leader, .own-names) { animation: appear 0.3s 0.75s backwards; }
}

main:has(.prompt p) .finding { bottom: 4.4rem; }

/* On a narrow screen, the panels go under the plan, which stays in view while they scroll. */
@media (max-width: 52rem), (pointer: coarse) and (height <= 34rem) {
  .app { grid-template: "bar" auto "main" min(82vw, 52dvh) "side" minmax(0, 1fr) / minmax(0, 1fr); }
  .top-bar { padding: 0.4rem 0.5rem 0.4rem 0.75rem; column-gap: 0.25rem; }
  .top-bar h1 { font-size: 0.95rem; line-height: 1.1; }
  .actions { flex: none; gap: 0; }
  .actions .ghost { padding-inline: 0.5rem; }
  .sheet { width: min(100cqw - 0.5rem, (100cqh - 0.5rem) * 1264 / 1004); }
  aside { border-left: 0; }
  .figures { padding: 0.4rem 1rem 0; }
  .figures dd { font-size: 1.15rem; }
  .prompt { inset: 100% 0.4rem auto; font-size: 0.8rem; }
  .prompt p { padding: 0.3rem 0.6rem; }
  .finding, main:has(.prompt p) .finding { bottom: 0.2rem; padding: 0.15rem 0.6rem; }
  .name-box { inset: min(3.5rem + min(82vw, 52dvh), 100dvh - 18rem) 0 auto; margin: 0 auto; }
  .grip { --size: 0.75rem; }
  .grip.centre { --size: 1.6rem; }
  .zoomable .zoomable-buttons [aria-disabled="true"] { display: none; }
}

/* A sideways phone has no room under the plan, so the panels stay beside it. */
@media (36rem <= width <= 52rem) and (height <= 34rem),
  (pointer: coarse) and (width >= 36rem) and (height <= 34rem) {
  .app { grid-template: "bar bar" auto "main side" minmax(0, 1fr) / minmax(0, 1fr) var(--side); }
  aside { border-left: 1px solid var(--border); }
  .prompt { inset: 0.2rem auto auto 100%; width: var(--side); padding-inline: 0.2rem; }
  .prompt p { gap: 0.4rem; line-height: 1.2; }
  .name-box { inset: 4rem 0.5rem auto auto; margin: 0; }
}

/* The name box has to fit a low screen, with its buttons in one row. */
@media (orientation: landscape) and (height <= 24rem) {
  .name-box { top: 0.5rem; max-height: calc(100dvh - 1rem); }
}

@media (orientation: landscape) and (pointer: coarse) {
  .name-box footer button { padding-inline: 0.55rem; }
}
