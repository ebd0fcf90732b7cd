.cooks-bar { padding: .7rem 1rem }
.cooks-bar p { flex: 1 1 calc(100% - 3rem) }

/* On a phone the family starts at the ticks, and the cook at the menu that they came to confirm. */
@media (width < 56rem) { .cooks-side { order: 1 } }
