@import "stet/look";

/* The colors are a spice box's: chilli for what can be pressed, and turmeric for what's chosen. */
@palette { color: #b93d12; gray: warm }

:root {
  --radius: 12px;
  --font-size: 16px;
  --font-heading: "Iowan Old Style", Georgia, "Liberation Serif", serif;
  --background: light-dark(#fffaf0, #1a1512);
  --leaf: light-dark(#3f7d33, #7fbf6d);
  --turmeric: #f0ad1c;
  --turmeric-wash: light-dark(#fff1cc, #382b10);
}

h1 { font-size: clamp(1.75rem, 5vw, 2.4rem) }
h2 { font-family: var(--font-heading); font-size: 1.45rem }
main { overflow-wrap: break-word }
.list > li { column-gap: .8rem }
.list small { white-space: normal }
form.card > p { margin-block: 0 }
.brand { font-family: var(--font-heading); font-size: 1.15rem }
.brand img { height: 1.9rem }
.account-link { --gap: .5rem; color: inherit; text-decoration: none }
h2 small { margin-inline-start: .25rem; font: .9rem var(--font-sans) }
main .alert { max-width: none; overflow-wrap: anywhere }
progress::-webkit-progress-value { background: var(--leaf) }
progress::-moz-progress-bar { background: var(--leaf) }
.spread { justify-content: space-between }
.short-form { max-width: 28rem }

.two-columns { display: grid; grid-template-columns: minmax(0, 1fr); gap: 1.75rem; align-items: start }
@media (min-width: 56rem) { .two-columns { grid-template-columns: minmax(0, 1fr) 26rem } }

.dish-picture {
  display: grid;
  flex: none;
  place-items: center;
  width: 2.75rem;
  height: 2.75rem;
  border-radius: 50%;
  background: var(--muted);
  font-size: 1.5rem;
}

.sign-in { width: 100%; max-width: 24rem; margin-inline: auto }
.signed-out { visibility: hidden }
.sign-in-again { width: 26rem; border: 0; background: none; box-shadow: none }
.sign-in-again[open] { display: grid; gap: 1rem }
.sign-in-again > .row { order: -1 }
.sign-in-again::backdrop { background: var(--background) }
fieldset[name=code] { display: contents }
