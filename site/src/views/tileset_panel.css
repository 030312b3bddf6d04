summary span {
  flex: 1;
}

.pieces {
  --thumbnail-size: 100%;
  display: grid;
  grid-template-columns: repeat(auto-fill, minmax(38px, 1fr));
  gap: 4px;
  margin-block: 0 0.625rem;
}

.pieces button {
  aspect-ratio: 1;
  padding: 0;
}

.pieces [aria-pressed="false"] :global(canvas) {
  opacity: 0.4;
  filter: grayscale(0.8);
}
