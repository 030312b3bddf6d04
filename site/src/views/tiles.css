.tiles {
  display: block;
  image-rendering: pixelated;
}

.thumbnail {
  flex: none;
  width: var(--thumbnail-size, 32px);
  max-width: none;
  height: var(--thumbnail-size, 32px);
  border-radius: 4px;
}
