ul { padding: 0; list-style: none }

.menu { border-color: var(--turmeric); background: var(--turmeric-wash) }
.menu .badge { margin-inline-end: auto }
.menu ul { display: flex; flex-wrap: wrap; gap: .75rem 3rem; margin: 0 }
.menu li { display: flex; gap: .8rem; align-items: center }
.menu b { display: block; font-size: 1.1rem; line-height: 1.2; overflow-wrap: anywhere }
.menu :global(.dish-picture) { width: 3.5rem; height: 3.5rem; background: var(--card); font-size: 2rem }

.tins { display: grid; grid-template-columns: repeat(auto-fill, minmax(16rem, 1fr)); gap: 1rem }
.tin { display: flex; flex-direction: column; gap: .9rem; margin: 0 }
.tin h3 { font-size: 1.15rem; overflow-wrap: anywhere }
.tin > .warning { margin: 0; text-align: center }
.tin > .alert { margin: 0 }
.tin.packed { border-color: var(--leaf); box-shadow: inset 0 0 0 1px var(--leaf) }
