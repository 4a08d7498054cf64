.name { font-weight: 550 }

.dial { display: grid; grid-template-columns: 1fr auto; align-items: center; gap: 0.1rem 0.5rem }
.dial > :global([type=range]) { grid-column: 1 / -1; width: 100%; margin: 0 }

.amount { width: var(--amount-width, 6rem); min-height: 2rem }
.amount input { min-width: 0; min-height: 0; text-align: right; font-variant-numeric: tabular-nums }

.amount, .text-field { position: relative }
.message { position: absolute; right: 0; bottom: calc(100% + 2px); z-index: 1; padding: 0 0.4rem; border: 1px solid; border-radius: 5px; background: var(--panel); white-space: nowrap; pointer-events: none }
.text-field .message { top: 0.325rem; bottom: auto }

.choice { display: grid; gap: 0.35rem }
.choice .segmented { display: flex; width: 100% }
.choice button { flex: 1 1 auto; padding-inline: 0.4rem }
