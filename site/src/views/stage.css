.stage {
  container-type: size;
  min-height: 0;
  margin-bottom: 2.25rem;
}

/* The buttons go below the frame, where they don't cover cells that someone wants to paint. */
.stage :global(.zoomable) {
  overflow: visible;
}

.stage :global(.zoomable-buttons) {
  inset: auto 0 -2.5rem auto;
}

/* The map is as large as fits the stage both ways. */
.board {
  position: relative;
  width: min(100cqw, 100cqh * var(--shape));
  aspect-ratio: var(--shape);
  touch-action: none;
  user-select: none;
}

.board.paints {
  cursor: crosshair;
}

.board :global(canvas) {
  position: absolute;
  width: 100%;
  height: 100%;
}
