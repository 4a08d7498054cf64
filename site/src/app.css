.app { display: grid; grid-template: auto 1fr / 21.5rem minmax(0, 1fr); min-height: 100dvh }

main, .below-settings {
  display: grid;
  grid-template-columns: minmax(0, 1fr);
  align-content: start;
  gap: 1rem;
}

main { padding: 1rem 1.25rem 2rem }

/* On a narrow screen the settings go just below the plan, where their effect can be seen. */
@media (max-width: 56rem) {
  .app { grid-template: none / minmax(0, 1fr); align-content: start; gap: 0.75rem; padding-bottom: 1rem }
  main { display: contents }
  main > :global(*) { margin-inline: 0.75rem }
  .below-settings { order: 2 }
  .app > :global(aside) { order: 1 }
}
