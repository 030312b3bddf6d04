.stage {
  container-type: size;
  min-height: 0;
}

/* The map is as large as fits the stage both ways. */
.board {
  position: relative;
  width: min(100cqw, 100cqh * var(--shape));
  aspect-ratio: var(--shape);
  touch-action: none;
  user-select: none;
}

.board.paints {
  cursor: crosshair;
}

.board :global(canvas) {
  position: absolute;
  width: 100%;
  height: 100%;
}
