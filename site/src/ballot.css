.dishes {
  display: grid;
  grid-template-columns: repeat(auto-fill, minmax(15rem, 1fr));
  gap: .75rem;
  margin: 0;
  padding: 0;
  list-style: none;
}
.dishes.skipping { opacity: .7 }

.dish {
  display: flex;
  gap: .8rem;
  align-items: center;
  width: 100%;
  height: 100%;
  padding: .6rem .9rem;
  border: 1px solid var(--border);
  border-radius: var(--radius);
  background: var(--card);
  cursor: pointer;
  transition: background .15s, border-color .15s;
}
.dish:hover { border-color: var(--turmeric) }
.dish.ticked { border-color: var(--turmeric); background: var(--turmeric-wash) }
.dish input { flex: none; width: 1.4rem; height: 1.4rem; margin: 0 }
.dish.ticked :global(.dish-picture) { background: var(--card) }
.title { display: grid; flex: 1; line-height: 1.3; overflow-wrap: anywhere }
.title small { font-size: .85rem }
