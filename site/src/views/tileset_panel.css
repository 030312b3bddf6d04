h3 {
  margin: 0 0 0.5rem;
  font-size: inherit;
  font-weight: 500;
}

summary span {
  flex: 1;
}

.pieces {
  --thumbnail-size: 100%;
  display: grid;
  grid-template-columns: repeat(auto-fill, minmax(38px, 1fr));
  gap: 4px;
  margin-block: 0 0.625rem;
}

.pieces button {
  position: relative;
  aspect-ratio: 1;
  padding: 0;
}

.pieces [aria-pressed="false"] :global(canvas) {
  opacity: 0.4;
  filter: grayscale(0.8);
}

/* It has a dark rim, since the art under it may be any color. */
.art-mark {
  position: absolute;
  top: -2px;
  right: -2px;
  display: grid;
  place-items: center;
  width: 16px;
  height: 16px;
  border: 1px solid black;
  border-radius: 50%;
  background: white;
  color: black;
}

.art-mark :global(svg) {
  width: 11px;
  height: 11px;
  stroke-width: 4;
}
