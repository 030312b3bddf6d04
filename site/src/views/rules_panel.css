ul {
  margin: 0;
  padding: 0;
}

li {
  display: grid;
  grid-template-columns: 1fr auto;
  align-items: center;
  gap: 0.125rem;
  margin: 0;
  padding-block: 0.75rem;
  border-top: 1px solid var(--border);
}

label {
  font-weight: 600;
}

small {
  grid-column: 1 / -1;
}

.route {
  display: flex;
  align-items: center;
  gap: 2px;
}

.strip {
  --thumbnail-size: 16px;
}
