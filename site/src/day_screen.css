.week { display: grid; grid-template-columns: repeat(7, 1fr); gap: .25rem; width: min(100%, 26rem) }
.week a {
  display: grid;
  justify-items: center;
  padding: .4rem 0 .5rem;
  border-radius: var(--radius);
  color: inherit;
  line-height: 1.3;
  text-decoration: none;
}
.week a:hover { background: var(--turmeric-wash) }
.week a[aria-current] { background: var(--card); box-shadow: inset 0 0 0 2px var(--primary) }
.week small { font-size: .75rem }
.week b { font-size: 1.1rem }

/* A day's mark is a ring while it's open for ticks, and a dot once it's confirmed. */
.mark { width: .6rem; height: .6rem; margin-top: .15rem; border-radius: 50% }
.mark.voting { border: 2px solid var(--turmeric) }
.mark.confirmed { background: var(--leaf) }

.nothing { display: grid; justify-items: center; gap: .75rem; padding: 3.5rem 1.5rem; text-align: center }
.nothing img { width: 5rem }
