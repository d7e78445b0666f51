.example-note {
  display: flex;
  flex-wrap: wrap;
  gap: 0.5rem 1rem;
  align-items: center;
  justify-content: center;
  margin: 0;
  padding: 0.45rem 1rem;
  background: var(--note);
}
