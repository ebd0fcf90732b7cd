.gauges { display: grid; grid-template-columns: 1fr 1fr; gap: 1.25rem }
.gauge p { margin: 0; color: var(--muted-foreground) }
.gauge b { color: var(--foreground); font-size: 1.15rem }
.gauge progress { display: block; width: 100%; margin: .3rem 0 0 }

.uncovered h3 { font: 600 .9rem var(--font-sans); color: var(--primary-text) }
.uncovered ul { display: grid; gap: .4rem; margin: .5rem 0 0; padding: 0 }
.uncovered li { display: flex; gap: .6rem; align-items: center }

.hint { padding: .7rem .9rem; border-radius: var(--radius); background: var(--turmeric-wash) }
.hint p { flex: 1 1 11rem; font-size: .9rem }

.review { width: 100%; min-height: 2.75rem; font-weight: 600 }
