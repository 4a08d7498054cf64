.front_wheel, .rear_wheel { fill: var(--ink); rx: 25px }
.frame, .stem { fill: var(--kind); rx: 30px }
.saddle { fill: var(--ink) }
.pedals { fill: none; stroke: var(--steel); stroke-width: 45; stroke-linejoin: round }
.handlebars { fill: none; stroke: var(--kind); stroke-width: 50; stroke-linecap: round }
.crate, .basket, .panniers, .front_seat, .rear_seat { fill: var(--kind); rx: 35px }
.basket, .front_seat, .rear_seat { rx: 110px }
.hollow { fill: color-mix(in srgb, var(--kind) 45%, var(--floor)); rx: 70px }
.hollow.crate { rx: 10px }

.portrait { display: block; width: var(--portrait-width, 3.6rem); flex: none }
.tyre, .tubes { fill: none; stroke: var(--ink); stroke-width: 55; stroke-linecap: round; stroke-linejoin: round }
.tubes { stroke: var(--kind); stroke-width: 70 }

.from-behind rect { stroke: var(--panel); stroke-width: 8 }
.from-behind .handlebars { fill: var(--kind); rx: 40px }
.from-behind .saddle { rx: 50px }
.from-behind .pedals { fill: var(--steel); fill-opacity: 0.25; rx: 30px }
.from-behind :is(.crate, .basket, .panniers, .front_seat, .rear_seat) { fill: color-mix(in srgb, var(--kind) 45%, var(--panel)); fill-opacity: 0.85; stroke: var(--kind); stroke-width: 18 }
