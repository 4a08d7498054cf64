.movable { cursor: grab; outline: none }
.movable.lifted { cursor: grabbing }
.movable:focus-visible > :global(:is(.footprint, .pillar)) { stroke: var(--usable); stroke-width: 70 }
