.panel { padding-top: 0.6rem }

.tools { display: flex; flex-wrap: wrap; align-items: center; gap: 0.4rem 0.75rem; margin-bottom: 0.5rem }
.tools > .muted { margin-right: 0.5rem }
.cut-height { display: flex; align-items: center; gap: 0.5rem }
.cut-height input { width: 10rem; min-height: 0 }
.cut-height output { min-width: 3.5rem; font-variant-numeric: tabular-nums }

.key { display: flex; flex-wrap: wrap; gap: 0 0.8rem; margin: 0 0 0 auto; padding: 0; font-size: 0.85rem }
.key li { display: flex; align-items: center; gap: 0.3rem }
.key i { width: 0.45rem; height: 1.1rem; border: 2px solid var(--steel); border-radius: 1rem }
.key .low { background: var(--steel) }
.key .free { width: 0.75rem; height: 0.75rem; border-color: var(--free) }
.key .reserved { width: 1.1rem; border: 2px dashed var(--reserved); border-radius: 3px }

/* The zoom buttons stand beside the room, so that they don't cover its corner. */
.panel :global(.zoomable-buttons) { flex-direction: column; inset: auto 0 0 auto }
