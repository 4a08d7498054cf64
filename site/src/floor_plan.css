#floor-plan { display: block; width: calc(100% - 2.5rem); min-height: 8rem; max-height: max(20rem, 100vh - 30rem); user-select: none }

.walls { fill: light-dark(#39445a, #4a5568) }
#floor { fill: var(--floor) }
.metre-lines { stroke: light-dark(#e4e0d4, #2a3140); stroke-width: 14 }
.pillar { fill: light-dark(#39445a, #76829a); rx: 40px }

.footprint { fill: light-dark(#1747a60d, #ffffff0a); rx: 60px }
.footprint.chosen { stroke: var(--sign-yellow); stroke-width: 50 }
.aisle { fill: var(--sign-yellow); fill-opacity: 0.12; rx: 60px; pointer-events: none }
.rack { fill: color-mix(in srgb, var(--steel) 35%, var(--floor)); rx: 40px }
/* Its line is as thick on a phone as anywhere. */
.cordon { fill: var(--reserved); fill-opacity: 0.1; stroke: var(--reserved); stroke-width: 2px; stroke-dasharray: 6 3; vector-effect: non-scaling-stroke; rx: 60px; pointer-events: none }
.gutter { fill: var(--steel); rx: 55px }
.gutter.raised { fill: var(--floor); stroke: var(--steel); stroke-width: 28 }

.free { fill: none; stroke: var(--free); stroke-width: 40 }
.lost rect { fill: var(--lost); fill-opacity: 0.14; rx: 60px }
.lost path { stroke: var(--lost); stroke-width: 45; stroke-linecap: round }

.capacity-label { pointer-events: none; font-size: 14px; fill: #fff }
.capacity-label rect { fill: var(--sign-blue) }
.capacity-label.reserved rect { stroke: var(--reserved); stroke-width: 3 }
.capacity-label .letter { font-weight: 800; fill: var(--sign-yellow) }
.capacity-label.chosen rect { fill: var(--sign-yellow) }
.capacity-label.chosen, .capacity-label.chosen .letter { fill: var(--sign-blue) }

.target { fill: transparent; rx: 60px }
.target:hover { fill: var(--sign-yellow); fill-opacity: 0.25 }
.target.chosen { fill: var(--sign-yellow); fill-opacity: 0.55 }
.slot > :global(:not(.target)) { pointer-events: none }

/* The distance is stands.roll_out. */
.rolling { animation: roll-out 2.4s ease-in-out }
@keyframes roll-out { 40%, 60% { transform: translateY(1800px) } }

.filling .slot :global(.bike):not(.already-there) { animation: roll-in 0.45s var(--arrival) ease-out backwards }
.filling :is(.lost, .free, .ghost-bike, .spot) { animation: appear 0.4s 2s backwards }
@keyframes roll-in { from { transform: translateY(1200px); opacity: 0 } }
@keyframes appear { from { opacity: 0 } }

@media (prefers-reduced-motion: reduce) {
  .filling :global(*) { animation: none !important }
}

.is-cut .slot :global(.bike) { opacity: 0.13 }
.cut { pointer-events: none }
.cut rect { fill: var(--kind); rx: 20px }
