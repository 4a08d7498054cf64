.pillars { display: grid; gap: 0.4rem; margin: 0; padding: 0; outline: none }
.pillars li { display: grid; grid-template-columns: 1fr auto auto auto; align-items: center; gap: 0 0.5rem }
