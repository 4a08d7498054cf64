header {
  display: flex;
  flex-wrap: wrap;
  grid-column: 1 / -1;
  align-items: center;
  gap: 0.25rem 0.75rem;
  padding: 0.6rem 1rem;
  background: var(--sign-blue);
  color: #fff;
}

hgroup { flex: 1 1 14rem }
h1 { margin: 0; font-size: 1.15rem; line-height: 1.2; color: inherit }
hgroup p { margin: 0; font-size: 0.85rem; color: #c3d2f2 }

.logo { display: grid; padding: 0.45rem; border-radius: 8px; background: var(--sign-yellow); color: var(--sign-blue) }
.logo :global(svg) { width: 1.5rem; height: 1.5rem }

.commands { display: flex; flex-wrap: wrap; gap: 0.1rem }
.commands :global(button.ghost) { color: #fff; outline-color: var(--sign-yellow) }
.commands :global(button.ghost:is(:hover, [aria-expanded=true])) { background: #ffffff22 }

@media print {
  header { background: none; color: inherit }
  .commands { display: none }
}
