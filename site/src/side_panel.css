aside { background: var(--panel); border-right: 1px solid var(--border) }

/* The settings stay in reach while the results scroll. */
.stuck { position: sticky; top: 0; max-height: 100dvh; overflow-y: auto; padding: 0.5rem 1rem 1rem }

aside :global([role=tab]) { flex: 1; justify-content: center }
.settings { display: grid; grid-template-columns: minmax(0, 1fr); gap: 0.9rem; padding-top: 1rem }
.settings > :global(header) { display: flex; align-items: center; justify-content: space-between }
.settings :global(h2) { margin: 0; font-size: 1.1rem }
.settings > :global(p) { margin: 0 }

@media (max-width: 56rem) {
  aside { margin-inline: 0.75rem; border: 1px solid var(--border); border-radius: 12px }
  .stuck { position: static; max-height: none }
}
