.top-bar {
  display: flex;
  grid-column: 1 / -1;
  align-items: center;
  gap: 0.375rem;
  padding: 0.5rem 1rem;
  border-bottom: 1px solid var(--border);
}

h1 {
  margin: 0 0.5rem 0 0;
  font-size: 1.05rem;
  white-space: nowrap;
}

p {
  flex: 1;
  margin: 0;
}
