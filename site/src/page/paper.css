/* The plan's inks. A downloaded plan has a copy of this sheet, so it stands alone. */
.plan { fill: none; stroke-linecap: round; stroke-linejoin: round; }
.paper { fill: #f6efdd; }

.hill { stroke: #d9c7a0; stroke-width: 0.5; }
.wood { fill: #d3d9b0; stroke: #8c9a6b; stroke-width: 0.4; }
.water { fill: #c5dcdb; stroke: #3f6470; stroke-width: 0.9; }
.ripple { stroke: #6d9ba6; stroke-width: 0.35; }

.park { fill: #cfdca8; }
.tree { fill: #9db679; stroke: #55693f; stroke-width: 0.35; }
.lot { fill: #efe8cb; stroke: #8b7a5e; stroke-width: 0.25; }
.house, .pale_house, .dark_house { stroke: #6b4435; stroke-width: 0.3; }
.house { fill: #dba089; }
.pale_house { fill: #e4b59d; }
.dark_house { fill: #d08f78; }

.casing { stroke: #4a3b30; }
.paving { stroke: #fffcf3; }
.avenue_paving { stroke: #fbe9b4; }
