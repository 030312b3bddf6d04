details {
  margin: 0;
  padding-block: 0.5rem;
  border-top: 1px solid var(--border);
}

summary small {
  float: right;
  margin-left: auto;
}

.pieces {
  --thumbnail-size: 100%;
  display: grid;
  grid-template-columns: repeat(auto-fill, minmax(38px, 1fr));
  gap: 4px;
  margin-block: 0.625rem;
}

.pieces button {
  aspect-ratio: 1;
  padding: 0;
}

.pieces [aria-pressed="false"] :global(canvas) {
  opacity: 0.3;
  filter: grayscale(0.8);
}
