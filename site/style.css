@import "stet/look";

@palette { color: #e9c46a; gray: cool }

.app {
  display: grid;
  grid-template: auto minmax(0, 1fr) / 14rem minmax(0, 1fr) 24rem;
  height: 100dvh;
}

.app > main {
  display: grid;
  grid-template: minmax(0, 1fr) auto / minmax(0, 1fr);
  gap: 0.75rem;
  padding: 0.75rem;
  background: var(--sidebar);
}

/* This is the pink of a missing tile on the map, darkened to carry white text. */
.badge.missing {
  background: #d4106f;
  color: white;
}

/* Without room for three columns, the lists go below the map. */
@media (width < 70rem) {
  .app {
    grid-template: auto max(70dvh, 26rem) auto / 14rem minmax(0, 1fr);
    height: auto;
  }
}

@media (width < 44rem) {
  .app {
    grid-template: auto auto calc(85vw + 8rem) auto / minmax(0, 1fr);
  }
}
