.halo, .sketch, .ghost-line { fill: none; stroke-linecap: round; stroke-linejoin: round }
.halo { stroke: #fff; stroke-width: calc(12px * var(--enlarge)); opacity: 0.6 }
.sketch { stroke: var(--pencil); stroke-width: calc(6px * var(--enlarge)) }
.ghost-line { stroke: #8f9cf5; stroke-width: calc(3px * var(--enlarge)); stroke-dasharray: 1 9 }
.pin { fill: #fff; stroke: var(--pencil); stroke-width: 5; scale: var(--enlarge); cursor: grab }
.cursor { stroke: var(--pencil); stroke-width: 5; stroke-linecap: round }

.invitation {
  fill: var(--pencil);
  font: italic 600 calc(var(--lettering) * 1.35) var(--font-heading);
}

.beckon {
  fill: none;
  stroke: var(--pencil);
  stroke-width: 4;
  animation: beckon 1.8s ease-out infinite;
}

@keyframes beckon {
  from { scale: 0.3 }
  to { scale: 1.6; opacity: 0 }
}

@media (prefers-reduced-motion: reduce) {
  .beckon { animation: none }
}
