.masthead {
  display: flex;
  flex-wrap: wrap;
  align-items: center;
  justify-content: space-between;
  gap: .5rem 1rem;
  padding-bottom: .9rem;
  border-bottom: 1px solid var(--rule);
}

.wordmark { font: italic 500 1.1rem var(--font-heading); }
.screen { display: grid; grid-template-columns: minmax(0, 1fr); gap: 1.75rem; }

.beside {
  display: grid;
  grid-template-columns: minmax(0, 5fr) minmax(0, 7fr);
  gap: 1.25rem;
  align-items: start;
}

@media (max-width: 58rem) {
  .beside { grid-template-columns: minmax(0, 1fr); }
}
