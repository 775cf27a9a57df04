.rope, .strand, .faint-rope { fill: none; stroke-linejoin: round }
.rope { stroke: #5b3d28; stroke-width: 8; stroke-linecap: round }
.strand { stroke: #e2b877; stroke-width: 4.5; stroke-dasharray: 8 3 }
.faint-rope { stroke: #5b3d28; stroke-width: calc(8px * var(--enlarge)); opacity: 0.28 }

.dye-0 { --dye: #d1533b }
.dye-1 { --dye: #3f8fa8 }
.dye-2 { --dye: #e3a52f }

/* In practice the colour goes by kind, or it would flicker as a peg is dragged. */
:global(.practice) .garment { --dye: #d1533b }
:global(.practice) .garment:is([data-kind=shirt], [data-kind=overcoat]) { --dye: #3f8fa8 }
:global(.practice) .garment[data-kind=trousers] { --dye: #e3a52f }

.garment { stroke-linejoin: round; stroke-linecap: round }
.cloth, .linen, .wool, .binding, .peg { stroke: #3b2f2b; stroke-width: 2.5 }
.cloth { fill: var(--dye) }
.linen { fill: #fffdf7 }
.wool { fill: color-mix(in oklab, var(--dye) 28%, #333b4a) }
.lapel { fill: color-mix(in oklab, var(--dye) 30%, #687184) }
.patch { fill: #fbe9c6 }
.peg { fill: #f0cf94 }
.drip { fill: #3d95d6; animation: drip 1.5s ease-in infinite }

.wire, .seam, .stripe, .hem, .belt, .coat-buttons { fill: none }
.wire { stroke: #3b2f2b; stroke-width: 2.5 }
.seam { stroke: #3b2f2b; stroke-width: 2; opacity: 0.35 }
.stripe { stroke: #fffdf7; stroke-width: 5; stroke-linecap: butt }
.hem { stroke: var(--dye); stroke-width: 6; stroke-linecap: butt }
.belt { stroke: #23272f; stroke-width: 7; stroke-linecap: butt }
.coat-buttons { stroke: #f0cf94; stroke-width: 6 }

.binding { fill: #8c2f39 }
.square-0 { fill: #e3a52f }
.square-1 { fill: #3f8fa8 }
.square-2 { fill: #d1533b }
.square-3 { fill: #6f9e58 }
.diamond { fill: #fffdf7; opacity: 0.8 }

.tag { scale: var(--enlarge) }
.tag rect { fill: var(--ink); stroke: #fff; stroke-width: 2.5 }
.tag text { fill: #fff; font-size: 23px; font-weight: 700 }

.breeze { --sway: 3deg; animation: sway 2.6s ease-in-out infinite alternate }
.heavy { --sway: 1deg }

@keyframes sway {
  from { rotate: calc(-1 * var(--sway)) }
  to { rotate: var(--sway) }
}

@keyframes drip {
  40% { translate: 0 0; opacity: 1 }
  to { translate: 0 70px; opacity: 0 }
}

@media (prefers-reduced-motion: reduce) {
  .breeze, .drip { animation: none }
}
