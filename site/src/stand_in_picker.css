.picker { display: grid; grid-column: 2; gap: .35rem; padding-bottom: .2rem; overflow-wrap: anywhere }
.picker :is(select, input) { width: 100%; min-width: 0 }
.picker p { margin: 0 }

@media (width < 36rem) { .picker { grid-column: 1 / -1 } }
