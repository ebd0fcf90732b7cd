.tiffin {
  --steel: linear-gradient(90deg, #a9afb6, #f7f8f9 18%, #e4e7ea 55%, #f1f3f4 76%, #9aa1a9);
  --rim: #8b929a;
  position: relative;
  display: flex;
  flex-direction: column;
  min-height: 9rem;
  gap: 2px;
  width: min(100%, 15rem);
  margin-inline: auto;
  padding-inline: .4rem;
  color: #23201d;
}

/* The clamp that runs up both sides and holds the tiers together. */
.tiffin::before {
  content: "";
  position: absolute;
  inset: 1.3rem 0 1.2rem;
  border: 3px solid var(--rim);
  border-bottom: 0;
  border-radius: 1.2rem 1.2rem 0 0;
}
.handle {
  width: 36%;
  height: 1.4rem;
  margin: 0 auto .25rem;
  border: 4px solid var(--rim);
  border-bottom: 0;
  border-radius: 1rem 1rem 0 0;
}
.lid { height: .9rem; border-radius: 50% 50% 2px 2px / 100% 100% 2px 2px; background: var(--steel) }

.tier {
  display: flex;
  flex: auto;
  gap: .4rem;
  align-items: center;
  justify-content: center;
  min-height: 2.75rem;
  padding: .2rem .5rem;
  border-top: 3px solid var(--rim);
  border-radius: 2px 2px .5rem .5rem;
  background: var(--steel);
  line-height: 1.15;
  overflow-wrap: anywhere;
}
.tier:last-child { border-radius: 2px 2px 1rem 1rem; box-shadow: 0 .5rem .5rem -.4rem #0006 }
.tier.spare { min-height: 1.1rem; opacity: .55 }
.tier.spare:has(~ :not(.spare)) { flex: none; opacity: 1 }
.tier b { font-size: .95rem }
.tier :global(.dish-picture) { width: auto; height: auto; background: none; font-size: 1.3rem }
