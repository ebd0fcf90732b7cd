.new-dish { display: grid; grid-template-columns: 1fr 6.5rem; align-items: start }
.new-dish > :nth-child(n + 3) { grid-column: 1 / -1 }
.favourites { --gap: .4rem }
.favourites button {
  min-height: 2.25rem;
  padding-inline: .55rem;
  border-radius: 2rem;
  font-size: .85rem;
  white-space: normal;
}
