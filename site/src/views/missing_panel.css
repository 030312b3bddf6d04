.to-draw {
  display: grid;
  grid-template-columns: minmax(0, 1fr);
  gap: 0.75rem;
}

.stand-ins {
  padding-top: 0.75rem;
  border-top: 1px solid var(--border);
}

/* The stand-ins are listed below, so this leaves them room. */
.missing-pieces .empty {
  padding-block: 1rem;
}

.wants {
  max-height: 70dvh;
}

.piece {
  --thumbnail-size: 48px;
  display: flex;
  align-items: center;
  gap: 0.625rem;
  padding-block: 0.25rem;
  line-height: 1.3;
}

.piece small {
  display: block;
}

.count {
  font-size: 1.05rem;
  font-weight: 600;
}
