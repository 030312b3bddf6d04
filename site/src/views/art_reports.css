.reports {
  max-height: 35dvh;
  overflow-y: auto;
}

.report {
  display: grid;
  grid-template-columns: minmax(0, 1fr);
  gap: 0.375rem;
  margin: 0.75rem 1rem 0;
  overflow-wrap: anywhere;
}

.report :is(p, ul) {
  margin: 0;
}
