.time { padding: .6rem .9rem; border-radius: var(--radius); background: var(--turmeric-wash) }
.minutes { margin-inline-start: auto }
.minutes > div { flex: 0 1 auto }
.minutes input { width: 5rem }
.offered li { display: grid; grid-template-columns: auto minmax(0, 1fr) auto auto }

@media (width < 36rem) {
  .offered li { gap: .4rem }
  .offered :global(.dish-picture) { width: 2rem; height: 2rem; font-size: 1.15rem }
  form.minutes { flex-basis: 100%; grid-area: 2 / 1 / auto / -1 }
}
