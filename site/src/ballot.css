.dishes {
  display: grid;
  grid-template-columns: repeat(auto-fill, minmax(min(100%, 17rem), 1fr));
  gap: .75rem;
  margin: 0;
  padding: 0;
  list-style: none;
}
.dishes.skipping { opacity: .7 }

.dish {
  display: flex;
  align-items: center;
  margin: 0;
  padding-inline-end: .2rem;
  border: 1px solid var(--border);
  border-radius: var(--radius);
  background: var(--card);
  transition: background .15s, border-color .15s;
}
.dish label {
  display: flex;
  flex: 1;
  gap: .8rem;
  align-items: center;
  align-self: stretch;
  padding: .6rem .3rem .6rem .9rem;
  cursor: pointer;
}
.dish:hover { border-color: var(--turmeric) }
.dish.ticked { border-color: var(--turmeric); background: var(--turmeric-wash) }
.dish input { flex: none; width: 1.4rem; height: 1.4rem; margin: 0 }
.dish.ticked :global(.dish-picture) { background: var(--card) }
.title { display: grid; flex: 1; line-height: 1.3; overflow-wrap: anywhere }
.title small { font-size: .85rem }
