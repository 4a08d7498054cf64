ul { display: grid; grid-template-columns: repeat(auto-fill, minmax(min(17rem, 100%), 1fr)); gap: 1rem 1.5rem; margin: 0; padding: 0; list-style: none }
li { display: grid; align-content: start; gap: 0.4rem; overflow-wrap: anywhere }
small { display: block }
p { margin: 0 }
.pictures { display: flex; flex-wrap: wrap; align-items: end; gap: 0.25rem 0.35rem; --portrait-width: 2.4rem }
