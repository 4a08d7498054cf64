.kinds { display: grid; grid-template-columns: minmax(0, 1fr); margin: 0; padding: 0; list-style: none; outline: none }
.kinds li { padding: 0.5rem 0; border-top: 1px solid var(--border) }

.heading { display: grid; grid-template-columns: minmax(0, 1fr) auto; align-items: center; gap: 0 0.4rem; --amount-width: 3.4rem }
.heading button { display: flex; align-items: center; gap: 0.6rem; text-align: start }
.words { display: grid; flex: 1; min-width: 0; line-height: 1.25; overflow-wrap: anywhere }

.kind-settings { display: grid; grid-template-columns: minmax(0, 1fr); gap: 0.75rem; padding: 0.75rem 0 0.25rem }
.kind-settings > button { justify-self: start }

.remark { margin: 0.25rem 0 0; font-size: 0.875em; line-height: 1.25; overflow-wrap: anywhere }
