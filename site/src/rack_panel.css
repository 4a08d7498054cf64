.row-picker { display: flex; flex-wrap: wrap; gap: 0.35rem }
.row-letter { width: 2.25rem; padding: 0; font-weight: 700 }
.row-letter[aria-pressed=true] { background: var(--sign-yellow); border-color: transparent; color: var(--sign-blue) }

h2 small { font-weight: 400 }
