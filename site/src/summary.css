.summary { display: grid; gap: 0.6rem }

.figures { display: flex; flex-wrap: wrap; gap: 0.25rem 2.25rem; margin: 0 }
.figures div { display: flex; flex-direction: row-reverse; align-items: baseline; gap: 0.5rem }
.figures dt { color: var(--muted-foreground); font-size: 1rem; text-transform: lowercase }
.figures dd { margin: 0; font-size: 2.25rem; font-weight: 750; line-height: 1.1; font-variant-numeric: tabular-nums }
.figures .usable dd { color: var(--usable) }
.figures .lost dd { color: var(--lost) }

.capacity-bar { display: flex; height: 0.7rem; overflow: hidden; border-radius: 1rem; background: var(--border) }
.capacity-bar span { transition: flex-grow 0.25s }
.capacity-bar .parked { background: var(--usable) }
.capacity-bar .spare { background: var(--spare) }
.capacity-bar .lost { background: var(--hatching) }

.causes { display: flex; flex-wrap: wrap; gap: 0.4rem; margin: 0; padding: 0; list-style: none }
.causes button { border: 1px solid var(--border); border-radius: 1rem; background: var(--panel); font-weight: 400 }
.causes button:hover { border-color: var(--lost) }
.causes b { color: var(--lost) }
