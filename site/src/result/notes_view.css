.notes {
  display: grid;
  grid-template-columns: 17rem minmax(0, 1fr);
  gap: 1.25rem 2.5rem;
  align-items: start;
  outline: none;
}

.draft {
  margin: 0;
  padding: clamp(1rem, 3vw, 1.75rem);
  border: 1px solid var(--rule);
  background: var(--paper);
  font: 1.08rem/1.45 var(--font-heading);
  white-space: pre-wrap;
  overflow-wrap: anywhere;
}

/* An example shows where its lines end, so they scroll where the rest would wrap. */
.draft .setting {
  display: inline-block;
  max-width: 100%;
  overflow-x: auto;
  vertical-align: top;
  white-space: pre;

  /* A shadow at the edge says that a line goes on. At the end, the paper scrolls over it. */
  padding-right: 1rem;
  background:
    linear-gradient(var(--paper) 0 0) right / 1rem 100% no-repeat local,
    linear-gradient(to left, var(--sort-edge), transparent) right / 1rem 95% no-repeat;
}

.draft::first-line { font-size: 1.4rem; font-weight: 700; }

@media (max-width: 52rem) {
  .notes { grid-template-columns: minmax(0, 1fr); }
}

@media (max-width: 40rem) {
  .draft .setting { font-size: .85em; }
}
