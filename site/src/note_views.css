.note {
  margin-block: 0;
  padding: .5rem .8rem;
  border-inline-start: 3px solid var(--turmeric);
  border-radius: .3rem;
  background: var(--turmeric-wash);
  overflow-wrap: anywhere;
  white-space: pre-line;
}
button.small { align-self: start; justify-self: start }
form { gap: .5rem }
