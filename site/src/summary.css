/* Its height never changes, or the plan below would jump about under a row that's being dragged. */
.summary { display: grid; grid-template-columns: minmax(0, 1fr); gap: 0.6rem; white-space: nowrap }

.summary p { margin: 0 0 -0.5rem; font-size: 0.85rem }

.figures { display: flex; gap: 2.25rem; margin: 0 }
.figures div { display: flex; flex-direction: row-reverse; align-items: baseline; gap: 0.5rem }
.figures dt { color: var(--muted-foreground); font-size: 1rem; text-transform: lowercase }
.figures dd { margin: 0; font-size: 2.25rem; font-weight: 750; line-height: 1.1; font-variant-numeric: tabular-nums }
.figures .usable dd { color: var(--usable) }
.figures .lost dd { color: var(--lost) }

.capacity-bar { display: flex; height: 0.7rem; overflow: hidden; border-radius: 1rem; background: var(--border) }
.capacity-bar span { transition: flex-grow 0.25s }
.capacity-bar .parked { background: var(--usable) }
.capacity-bar .free { background: var(--free) }
.capacity-bar .lost { background: var(--hatching) }

.causes { display: flex; align-items: start; gap: 0.4rem; height: 2.25rem; overflow: auto hidden; scrollbar-width: thin; margin: 0; padding: 0; list-style: none }
.causes button { border: 1px solid var(--border); border-radius: 1rem; background: var(--panel); font-weight: 400 }
.causes button:hover { border-color: var(--lost) }
.causes b { color: var(--lost) }

@media (max-width: 72rem) {
  .figures { gap: min(2.25rem, 6vw) }
  .figures div { flex-direction: column-reverse; gap: 0 }
  .figures dt { font-size: 0.85rem }
  .figures dd { font-size: 1.9rem }
}
