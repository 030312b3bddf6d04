.wants {
  min-height: 0;
  max-height: 100dvh;
}

.piece {
  --thumbnail-size: 48px;
  display: flex;
  align-items: center;
  gap: 0.625rem;
  padding-block: 0.25rem;
  line-height: 1.3;
}

.piece small {
  display: block;
}

.count {
  font-size: 1.05rem;
  font-weight: 600;
}
