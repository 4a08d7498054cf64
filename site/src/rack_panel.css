.row-picker { display: flex; flex-wrap: wrap; gap: 0.35rem }
.row-letter { width: 2.25rem; padding: 0; font-weight: 700 }
.row-letter[aria-pressed=true] { background: var(--sign-yellow); border-color: transparent; color: var(--sign-blue) }

h2 small { font-weight: 400 }

.sign-field { display: grid; grid-template-columns: minmax(0, 1fr); gap: 0.35rem }
.sign-field label { font-weight: 550 }
.kind-name { padding-left: 0.4rem; border-left: 0.3rem solid var(--kind); white-space: normal; overflow-wrap: anywhere }
