.welcome {
  display: grid;
  grid-template-columns: repeat(auto-fit, min(100%, 24rem));
  gap: 1.5rem 5rem;
  place-content: center;
  align-items: center;
  min-height: 100dvh;
  padding: 1.5rem 1rem;
  background: radial-gradient(circle at 30% 35%, var(--turmeric-wash), transparent 60%);
}
.pitch { text-align: center }
