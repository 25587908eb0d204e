@import "stet/look";

@palette { color: #a8442a; gray: warm }

:root {
  --font-heading: "Iowan Old Style", "Palatino Linotype", Palatino, "Liberation Serif", Georgia, serif;
  --radius: 6px;
  --desk: light-dark(#ddd5c4, #211d19);
  --chrome: light-dark(#fbf8f0, #191614);
}

.app {
  display: grid;
  grid-template: "bar bar" auto "main side" minmax(0, 1fr) / minmax(0, 1fr) 21rem;
  height: 100dvh;
  background: var(--chrome);
}

.top-bar {
  grid-area: bar;
  display: flex;
  align-items: center;
  justify-content: space-between;
  gap: 0.5rem 1rem;
  padding: 0.5rem 1rem;
  border-bottom: 1px solid var(--border);
}
.top-bar h1 { margin: 0; font-size: 1.3rem; font-weight: 500; letter-spacing: 0.01em; }
.actions { display: flex; align-items: center; gap: 0.25rem; }
.actions .primary { margin-left: 0.4rem; }

main { grid-area: main; position: relative; background: var(--desk); }

aside {
  grid-area: side;
  display: flex;
  flex-direction: column;
  min-height: 0;
  border-left: 1px solid var(--border);
}
aside h2 { margin: 0; font-size: 1.1rem; font-weight: 600; }
.panel { flex: 1; overflow-y: auto; }
.panel section { --gap: 0.7rem; padding: 1rem; }
.panel section + section { border-top: 1px solid var(--border); }

.figures { display: grid; grid-template-columns: repeat(4, 1fr); margin: 0; padding: 0.8rem 1rem; }
.figures div { display: flex; flex-direction: column-reverse; text-align: center; }
.figures dt { color: var(--muted-foreground); font-size: 0.78rem; font-weight: 400; }
.figures dd { margin: 0; font: 1.45rem var(--font-heading); }

.slider span, .slider output { grid-row: 1; }
.slider span { grid-column: 1; }
.slider { grid-template-columns: 1fr auto; gap: 0.15rem; }
.slider output { grid-column: 2; color: var(--muted-foreground); font-variant-numeric: tabular-nums; font-weight: 400; }
.slider input { grid-column: 1 / -1; width: 100%; }

/* The sheet is as large as fits on the board. */
main { container-type: size; }
.sheet { position: relative; width: min(100cqw - 1.5rem, (100cqh - 1.5rem) * 1264 / 1004); aspect-ratio: 1264 / 1004; }
.sheet > svg { position: absolute; inset: 0; width: 100%; height: 100%; }
.sheet { background: #faf5e8; box-shadow: 0 1px 6px rgb(40 25 10 / 0.3); user-select: none; }

.found-square { fill: rgb(31 111 235 / 0.08); stroke: #1f6feb; stroke-width: 1.5; stroke-dasharray: 6 4; }
.found-street {
  fill: none;
  stroke: rgb(31 111 235 / 0.4);
  stroke-width: 11;
  stroke-linecap: round;
  stroke-linejoin: round;
}

aside [role="tablist"] { flex: none; margin: 0; }
aside [role="tab"] { flex: 1; justify-content: center; }
aside .panel { margin: 0; padding: 0; }

.index { columns: 9rem; column-gap: 0.5rem; margin: 0 -0.3rem; padding: 0; list-style: none; }
.index li { margin: 0; break-inside: avoid; }
.index button {
  display: flex;
  align-items: baseline;
  gap: 0.25rem;
  width: 100%;
  min-height: 0;
  padding: 0.2rem 0.3rem;
  border-radius: 4px;
  font: 0.86rem/1.25 var(--font-heading);
  text-align: left;
}
.index button::before { content: ""; flex: 1; order: 1; border-bottom: 1px dotted var(--muted-foreground); }
.index .square { order: 2; font-variant-numeric: tabular-nums; }
.index button:hover { background: var(--accent); }
.index button[aria-pressed="true"] { background: #1f6feb; color: white; }
