/* The height is fixed, so that the map doesn't move under the pointer when the words change. */
.inspector {
  --thumbnail-size: 48px;
  display: flex;
  align-items: center;
  gap: 0.625rem;
  height: 4.25rem;
  padding: 0 0.75rem;
  overflow: hidden;
  border: 1px solid var(--border);
  border-radius: var(--radius);
  background: var(--background);
}

.inspector > div {
  flex: 1;
  line-height: 1.3;
}

.inspector > p {
  margin: auto;
}

p {
  margin: 0;
}

.neighbors {
  flex: none;
  border-radius: 4px;
}

@media (width < 44rem) {
  .inspector {
    --thumbnail-size: 32px;
    gap: 0.375rem;
    font-size: 0.75rem;
  }

  .neighbors {
    width: 32px;
  }

  .badge.warning {
    display: none;
  }
}
