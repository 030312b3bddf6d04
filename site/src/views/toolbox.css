.toolbox {
  display: grid;
  align-content: start;
  gap: 1.25rem;
  padding: 1rem;
  overflow-y: auto;
  border-right: 1px solid var(--border);
}

section {
  display: grid;
  gap: 0.375rem;
}

.marks {
  grid-template-columns: repeat(2, 1fr);
}

.tools {
  grid-template-columns: repeat(4, 1fr);
}

h2 {
  grid-column: 1 / -1;
  color: var(--muted-foreground);
  font-size: 0.7rem;
  letter-spacing: 0.08em;
  text-transform: uppercase;
}

.choice {
  --thumbnail-size: 48px;
  flex-direction: column;
  gap: 0.25rem;
  min-width: 0;
  height: auto;
  padding: 0.5rem 0 0.375rem;
  font-size: 0.78rem;
}

.choice[aria-pressed="true"] {
  border-color: var(--primary);
  background: var(--selected);
  box-shadow: 0 0 0 1px var(--primary);
}

.size {
  grid-column: 1 / -1;
  grid-template-columns: 3rem 1fr;
  align-items: center;
  margin-top: 0.375rem;
}

.size input {
  min-width: 0;
}

@media (width < 44rem) {
  .toolbox {
    grid-template-columns: 1fr 1fr;
    align-items: start;
    gap: 0.5rem;
    padding: 0.75rem;
    border-right: none;
  }

  .marks,
  .tools {
    grid-column: 1 / -1;
    grid-template-columns: repeat(6, 1fr);
  }

  :is(.marks, .tools) h2,
  .toolbox :global(small) {
    display: none;
  }

  .choice {
    --thumbnail-size: 32px;
  }

  .size {
    grid-column: span 2;
    grid-template-columns: minmax(0, 1fr);
    gap: 0;
    margin: 0 0 0 0.25rem;
  }
}
