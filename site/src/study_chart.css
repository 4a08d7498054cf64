header { display: flex; flex-wrap: wrap; align-items: center; justify-content: space-between; gap: 0.4rem 1rem; margin-bottom: 0.6rem }
.panel header h2 { margin: 0 }

p { margin: 0 0 0.3rem }
.advice { min-height: 2lh; font-weight: 600 }
.worth { color: var(--reserved) }
.stale .bars { opacity: 0.45 }

.families { display: flex; flex-wrap: wrap; gap: 0.75rem min(2rem, 2vw); margin-top: 0.75rem }
.family { flex: 8 1 15rem; text-align: center }
.as-it-is { flex: 1 0 2rem; max-width: 5rem }
.bars { display: flex; gap: 0.15rem; height: 13rem; transition: opacity 0.2s }

.bar { position: relative; display: flex; flex: 1; flex-direction: column; align-items: stretch; justify-content: end; gap: 0.3rem; min-width: 0; padding: 0.2rem; border-radius: 8px; text-align: center }
button.bar:hover { background: var(--paper) }
.bar b { position: absolute; bottom: 2.1rem; left: 50%; translate: -50%; padding: 0 0.2rem; border-radius: 4px; background: var(--usable); color: var(--panel); font-size: 0.85rem }
.bar .spacing { border-radius: 5px; font-size: 0.85rem }
.bar[aria-pressed=true] .spacing { background: var(--sign-yellow); color: var(--sign-blue); font-weight: 700 }
.bar.best::before { content: "best"; color: var(--usable); font-size: 0.8rem; font-weight: 700 }

.column { display: flex; flex: none; flex-direction: column; overflow: hidden; border-radius: 5px 5px 0 0; transition: height 0.25s }
.column span { transition: flex-grow 0.25s }
.parked { background: var(--usable) }
.free { background: var(--free) }
.lost { background: var(--hatching) }

.key { display: flex; flex-wrap: wrap; justify-content: center; gap: 0.25rem 1rem; margin: 0.75rem 0 0; padding: 0; font-size: 0.85rem }
.key li { display: flex; align-items: center; gap: 0.35rem }
.key i { width: 0.8rem; height: 0.8rem; border-radius: 3px }
