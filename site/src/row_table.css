.share { display: inline-grid; grid-template-columns: 7rem 2.4rem; gap: 0.4rem; align-items: center }
.link { font-weight: 650 }
.reservation { display: block; color: var(--reserved); white-space: normal; overflow-wrap: anywhere }
