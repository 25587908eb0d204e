/* The plan's inks. A downloaded plan has a copy of this sheet, so it stands alone. */
.plan { fill: none; stroke-linecap: round; stroke-linejoin: round; }
.paper { fill: #f6efdd; }

.hill { stroke: #d9c7a0; stroke-width: 0.5; }
.wood { fill: #d3d9b0; stroke: #8c9a6b; stroke-width: 0.4; }
.water { fill: #c5dcdb; stroke: #3f6470; stroke-width: 0.9; }
.ripple { stroke: #6d9ba6; stroke-width: 0.35; }

.park, .lawn, .tiny_park { fill: #cfdca8; }
.tiny_park { stroke: #4a3b30; stroke-width: 0.6; }
.tree { fill: #9db679; stroke: #55693f; stroke-width: 0.35; }
.lot, .garden { fill: #efe8cb; }
.lot { stroke: #8b7a5e; stroke-width: 0.25; }
.house, .pale_house, .dark_house { stroke: #6b4435; stroke-width: 0.3; }
.house { fill: #dba089; }
.pale_house { fill: #e4b59d; }
.dark_house { fill: #d08f78; }
.named_house { fill: #3f7ad6; stroke: #0f2f6e; stroke-width: 0.5; }

.parapet { stroke: #3b2f27; stroke-width: 1.3; }
.casing { stroke: #4a3b30; }
.paving { stroke: #fffcf3; }
.paving[data-street="avenue"],
.paving[data-street="roundabout"],
.paving[data-street="country_road"] { stroke: #fbe9b4; }

/* An avenue may end at a narrower street, so its ends are square where the rest are round.
   drawing/corners.stet finishes off those that would show. */
path[data-street="avenue"] { stroke-linecap: butt; }

.margin { fill: #faf5e8; fill-rule: evenodd; }
.grid_line { stroke: #2f5a78; stroke-width: 0.45; opacity: 0.5; }
.frame { stroke: #3b2f27; stroke-linejoin: miter; }
.solid, .hollow { stroke: #3b2f27; stroke-width: 0.7; }
.solid { fill: #3b2f27; }

.plan text {
  fill: #2b211b;
  font-family: "Iowan Old Style", "Palatino Linotype", Palatino, "Liberation Serif", Georgia, serif;
  text-anchor: middle;
  text-rendering: geometricPrecision;
}
.caption { font-style: italic; }
.caption.avenue, .caption.roundabout {
  font-style: normal;
  letter-spacing: 0.1em;
  text-transform: uppercase;
}
.plan .own_caption {
  fill: #14429b;
  stroke: #fffcf3;
  stroke-width: 1.4;
  paint-order: stroke;
  font-style: italic;
  font-weight: bold;
}
.leader { stroke: #0f2f6e; stroke-width: 0.6; }
.reference { font-size: 12px; }
.scale { font-size: 10px; }
.plan .town_title {
  font-size: 30px;
  letter-spacing: 0.22em;
  text-anchor: start;
  text-transform: uppercase;
}

/* Only a downloaded plan has its index on the paper. */
.plan .index_heading { font-size: 14px; text-anchor: start; }
.plan .entry_name { font-size: 10.5px; text-anchor: start; }
.plan .entry_name.own { fill: #14429b; font-weight: bold; }
.plan .entry_square { font-size: 10.5px; text-anchor: end; }
.rule { stroke: #d9c7a0; stroke-width: 0.4; }
