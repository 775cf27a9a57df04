.sky-top { stop-color: var(--sky-top) }
.sky-bottom { stop-color: var(--sky-bottom) }
.sun { fill: #fffbe6; translate: var(--sun) }
.cloud { fill: #fff; opacity: 0.6; animation: drift 45s ease-in-out infinite alternate }

/* Distance is shown by mixing in more of the sky. */
.far-range { fill: color-mix(in oklab, var(--haze) 38%, var(--sky-bottom)) }
.near-range { fill: color-mix(in oklab, var(--haze) 58%, var(--sky-bottom)) }
.foothills { fill: color-mix(in oklab, var(--haze) 32%, #a5cc9a) }
.far-pine { fill: color-mix(in oklab, var(--haze) 30%, #5f9a7a) }
.snow { fill: #fff; opacity: 0.75 }

.turf { fill: #6f9e58 }
.rock-1 { fill: #a3907d }
.rock-2 { fill: #8e7c6e }
.rock-3 { fill: #796a62 }

.west { --paint: #c4452f }
.east { --paint: #2c6f8f }
.painted { fill: var(--paint) }
.wall { fill: #fbf1dc }
.timber { fill: #b07c4d }
.stone { fill: #8d8682 }
.window { fill: #ffd97a; stroke: #5b3d28; stroke-width: 3 }
.face { fill: #efbf9b }
.roof, .post, .limb { fill: none; stroke: #5b3d28; stroke-linecap: round; stroke-linejoin: round }
.roof { stroke-width: 13 }
.post { stroke-width: 10 }
.limb { stroke-width: 7 }
.arm { stroke: var(--paint) }
.smoke { fill: #fff; opacity: 0; animation: rise 6s linear infinite }

@keyframes drift { to { translate: 110px 0 } }

@keyframes rise {
  15% { opacity: 0.75 }
  to { opacity: 0; translate: 22px -70px }
}

@media (prefers-reduced-motion: reduce) {
  .cloud, .smoke { animation: none }
}
