.dishes {
  display: grid;
  grid-template-columns: repeat(auto-fill, minmax(15rem, 1fr));
  gap: .75rem;
  margin: 0;
  padding: 0;
  list-style: none;
}
.dishes.skipping { opacity: .7 }

.dish {
  display: grid;
  grid-template-columns: auto minmax(0, 1fr) auto;
  gap: 0 .8rem;
  align-items: center;
  width: 100%;
  height: 100%;
  padding: .75rem .9rem;
  border: 1px solid var(--border);
  border-radius: var(--radius);
  background: var(--card);
  cursor: pointer;
  transition: background .15s, border-color .15s;
}
.dish:hover { border-color: var(--turmeric) }
.dish.ticked { border-color: var(--turmeric); background: var(--turmeric-wash) }
.dish :global(.dish-picture), .dish input { grid-row: span 2 }
.dish input { width: 1.4rem; height: 1.4rem; margin: 0 }
.title { display: flex; flex-wrap: wrap; gap: 0 .5rem; align-items: baseline; align-self: end }
.title b { font-size: 1.05rem }
.fans { grid-column: 2; align-self: start }
