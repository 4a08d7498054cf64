@import "stet/look";

/* The blue and yellow of Dutch station signs. Red is kept for places that are lost. */
@palette { color: #1747a6; gray: cool }

:root {
  --radius: 8px;
  --sign-blue: #0b2a66;
  --sign-yellow: #ffc917;
  --paper: light-dark(#f1f3f7, #0e1219);
  --panel: light-dark(#fff, #181e29);
  --ink: light-dark(#232b3a, #d5dbe7);
  --floor: light-dark(#f6f4ee, #1f2530);
  --steel: light-dark(#a9b1bf, #5b6577);
  --usable: light-dark(#1747a6, #7ea6f5);
  --free: light-dark(#1c9160, #4fce97);
  --lost: light-dark(#d42a2a, #ff7a70);
  --reserved: light-dark(#7a1fa2, #d9a3f5);
  --hatching: repeating-linear-gradient(-45deg, var(--lost) 0 4px, color-mix(in srgb, var(--lost) 45%, var(--panel)) 4px 8px);
}

/* Each kind of bike has one colour, wherever it's drawn. */
.kind-0 { --kind: light-dark(#4a5a78, #9aabc9) }
.kind-1 { --kind: #e89a0c }
.kind-2 { --kind: #1a9fb5 }
.kind-3 { --kind: #9a5fd6 }
.kind-4 { --kind: #5f9e22 }
.kind-5 { --kind: #3573f0 }
.kind-6 { --kind: #df5aa8 }
.kind-7 { --kind: #a8713f }
.kind-8 { --kind: #b5ab12 }
.kind-9 { --kind: #22b58a }

body { background: var(--paper) }

.panel {
  --row-background: var(--panel);
  background: var(--panel);
  border: 1px solid var(--border);
  border-radius: 12px;
  padding: 1rem;
}

.panel h2 { margin: 0 0 0.6rem; font-size: 1.1rem }

/* The bike that an empty slot is tried with, and the spot where it hits something. */
.ghost-bike { --kind: var(--lost); --ink: var(--kind); --steel: var(--kind); opacity: 0.65; pointer-events: none }
.ghost-bike.would-fit { --kind: var(--free); opacity: 0.4 }
.spot { fill: var(--sign-yellow); fill-opacity: 0.35; stroke: var(--lost); stroke-width: 28; pointer-events: none }
