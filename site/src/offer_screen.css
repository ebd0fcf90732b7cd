.time { padding: .6rem .9rem; border-radius: var(--radius); background: var(--turmeric-wash) }
.minutes { margin-inline-start: auto }
.minutes > div { flex: 0 1 auto }
.minutes input { width: 5rem }
.offered li > div { flex: 1 1 5rem }
