.side-panel {
  display: grid;
  grid-template: auto auto minmax(0, 1fr) / minmax(0, 1fr);
  border-left: 1px solid var(--border);
}

.side-panel :global([role="tablist"]) {
  margin: 0;
  padding: 0.375rem 1rem 0;
}

.panel {
  display: flex;
  flex-direction: column;
  gap: 0.75rem;
  margin: 0;
  padding: 1rem;
  overflow-y: auto;
}

.panel :global(:is(h2, p)) {
  margin: 0;
}

.panel :global(h2) {
  font-size: 1rem;
}

@media (width < 70rem) {
  .side-panel {
    grid-column: 1 / -1;
    min-height: 24rem;
    border-top: 1px solid var(--border);
    border-left: none;
  }
}
