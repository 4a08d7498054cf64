.close-up { display: flex; flex-wrap: wrap; align-items: center; justify-content: center; gap: 0.75rem 1.75rem; margin-top: 0.75rem; padding-top: 0.75rem; border-top: 1px solid var(--border) }
.close-up > svg { flex: 1 1 17rem; min-width: 0; max-width: 27rem; user-select: none }

.account { display: grid; flex: 1 1 17rem; gap: 0.3rem }
.account :is(p, h3) { margin: 0; overflow-wrap: anywhere }
.account h3 { font-size: 1.25rem }
.account .row { --gap: 0.4rem }

/* Room for the longest account keeps the buttons still from one slot to the next. */
.detail { min-height: 4lh; max-width: 36rem }
@media (max-width: 30rem) { .detail { min-height: 5lh } }

text { fill: var(--muted-foreground); font-size: 100px; text-anchor: middle }
text.height { text-anchor: end; font-size: 90px }
text.is-lost { fill: var(--lost); font-weight: 700 }
.rule { stroke: var(--border); stroke-width: 8 }
.wall { fill: var(--steel) }
.holder { fill: none; stroke: var(--steel); stroke-width: 22; stroke-linecap: round }

.end-on { cursor: pointer }
.target, .tag { fill: transparent }
.chosen .tag { fill: var(--sign-yellow) }
.chosen text { fill: var(--sign-blue); font-weight: 700 }
