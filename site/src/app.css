.app { display: grid; grid-template: auto 1fr / 21.5rem minmax(0, 1fr); min-height: 100dvh }

main {
  display: grid;
  grid-template-columns: minmax(0, 1fr);
  align-content: start;
  gap: 1rem;
  padding: 1rem 1.25rem 2rem;
}
