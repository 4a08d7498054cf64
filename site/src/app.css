.app { display: grid; grid-template: auto 1fr / 21.5rem minmax(0, 1fr); min-height: 100dvh }

.top-bar {
  grid-column: 1 / -1;
  display: flex;
  align-items: center;
  gap: 0.75rem;
  padding: 0.6rem 1.25rem;
  background: var(--sign-blue);
  color: #fff;
}

.top-bar hgroup { flex: 1; min-width: 0 }
.top-bar h1 { margin: 0; font-size: 1.15rem; line-height: 1.2; color: inherit }
.top-bar p { margin: 0; font-size: 0.85rem; color: #c3d2f2 }

.top-bar > :global(button) { color: inherit }
.top-bar > :global(button:hover) { background: #ffffff22 }

.logo {
  display: grid;
  place-items: center;
  padding: 0.45rem;
  border-radius: 8px;
  background: var(--sign-yellow);
  color: var(--sign-blue);
}

.logo :global(svg) { width: 1.5rem; height: 1.5rem }

.results {
  display: grid;
  grid-template-columns: minmax(0, 1fr);
  align-content: start;
  gap: 1rem;
  padding: 1rem 1.25rem 2rem;
}
