.correction {
  fill: none;
  stroke-linecap: round;
  stroke-linejoin: round;
  animation: appear 0.45s backwards;
}

.low-point { animation-delay: 0.25s }
.kinks { animation-delay: 0.5s }

.label { scale: var(--enlarge) }
.label rect { fill: #fff; stroke: var(--aspect); stroke-width: 2.5 }
.label text { fill: var(--aspect); font-size: 23px; font-weight: 700 }

.used { stroke: var(--pencil); stroke-width: 8 }
.used-label { fill: var(--pencil); font-size: var(--lettering); font-weight: 600 }

.guide { stroke: var(--aspect); stroke-width: 3; stroke-dasharray: 2 8 }
.bar-edge { stroke: #fff; stroke-width: 14 }
.bar { stroke: var(--aspect); stroke-width: 8 }
.drawn-end { fill: #fff; stroke: var(--pencil); stroke-width: 5 }
.real-end { fill: var(--aspect); stroke: #fff; stroke-width: 3 }

.ring { stroke: var(--aspect); stroke-width: 5 }
.missing .ring { stroke-dasharray: 5 9.1 }

@keyframes appear { from { opacity: 0 } }
