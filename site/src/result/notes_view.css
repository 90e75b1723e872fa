.notes {
  display: grid;
  grid-template-columns: 17rem minmax(0, 1fr);
  gap: 1.25rem 2.5rem;
  align-items: start;
  outline: none;
}

.draft {
  margin: 0;
  padding: clamp(1rem, 3vw, 1.75rem);
  border: 1px solid var(--rule);
  background: var(--paper);
  font: 1.08rem/1.45 var(--font-heading);
  white-space: pre-wrap;
  overflow-wrap: anywhere;
}

.draft::first-line { font-size: 1.4rem; font-weight: 700; }

@media (max-width: 52rem) {
  .notes { grid-template-columns: minmax(0, 1fr); }
}
