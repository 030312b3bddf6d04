.top-bar {
  display: flex;
  grid-column: 1 / -1;
  align-items: center;
  gap: 0.375rem;
  padding: 0.5rem 1rem;
  border-bottom: 1px solid var(--border);
}

h1 {
  margin: 0 0.5rem 0 0;
  font-size: 1.05rem;
  white-space: nowrap;
}

p {
  flex: 1;
  margin: 0;
  overflow: hidden;
  text-overflow: ellipsis;
  white-space: nowrap;
}

@media (width < 70rem) {
  p {
    visibility: hidden;
  }
}

@media (width < 44rem) {
  .top-bar {
    flex-wrap: wrap;
    justify-content: space-between;
    gap: 0.25rem 0;
    padding-inline: 0.75rem;
  }

  h1 {
    width: 100%;
  }

  p {
    display: none;
  }
}
