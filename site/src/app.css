.masthead { display: flex; flex-wrap: wrap; align-items: center; justify-content: space-between; gap: .5rem 1rem; padding-bottom: .9rem; border-bottom: 1px solid var(--rule); }
.wordmark { font: italic 500 1.1rem var(--font-heading); }
.screen { display: grid; grid-template-columns: minmax(0, 1fr); gap: 1.75rem; }
