.wood { fill: #f7dc94; stroke: #b98f45; stroke-width: 2.5 }
.extent { fill: #e0a244 }
.ticks { stroke: #5b3d28; stroke-width: 2 }
.numeral { fill: #5b3d28; font-size: min(var(--lettering), 34px); font-weight: 600 }
.caption { fill: var(--ink); font-size: calc(var(--lettering) * 1.15); font-weight: 700 }
.gap { font-size: var(--lettering); font-weight: 500; opacity: 0.8 }
.dot { fill: var(--ink); opacity: 0.28 }

.dashes {
  fill: none;
  stroke: var(--ink);
  stroke-width: 2.5;
  stroke-dasharray: 4 10;
  stroke-linecap: round;
  opacity: 0.5;
}
