.advice { display: grid; grid-template-columns: minmax(0, 7fr) minmax(0, 5fr); gap: 1.5rem 3rem; }
.is-quiet_fix { --tone: light-dark(#23704a, #7fd3a5); }
.is-warning { --tone: light-dark(#96600a, #f0bf62); }
.is-new_name { --tone: var(--moved-ink); }

.scale {
  grid-column: 1 / -1;
  display: grid;
  grid-template-columns: repeat(3, 1fr);
  gap: 4px;
  margin: 0;
  padding: 0;
  list-style: none;
}

.scale li {
  margin: 0;
  padding-top: .4rem;
  border-top: 6px solid var(--rule);
  font-size: .87rem;
  color: var(--muted-foreground);
}

.scale [aria-current="true"] { border-color: var(--tone); color: var(--tone); font-weight: 700; }

h1 {
  font-size: clamp(2rem, 4vw, 3rem);
  line-height: 1.05;
  letter-spacing: -.02em;
  color: var(--tone);
}

.summary { margin-top: .7rem; font-size: 1.08rem; }

.figures { display: flex; gap: clamp(1rem, 4vw, 2.5rem); margin: 1.25rem 0 0; }
.figures div { display: flex; flex-direction: column-reverse; justify-content: start; }
.figures dd { margin: 0; font: 2.1rem/1.1 var(--font-heading); }
.figures dt { font-size: .87rem; font-weight: 400; color: var(--muted-foreground); }

.findings {
  display: grid;
  gap: .8rem;
  align-content: start;
  margin: 0;
  padding: 0;
  list-style: none;
}

.findings li { margin: 0; padding-left: .9rem; border-left: 3px solid var(--rule); }
.findings .grave { border-color: var(--tone); font-weight: 600; }

.findings .caveat {
  padding: .4rem .9rem;
  border-color: var(--foreground);
  background: var(--changed);
}

#style-reasons { outline: none; }

.unfinished { justify-self: center; width: min(100%, 42rem); }

@media (max-width: 52rem) {
  .advice { grid-template-columns: minmax(0, 1fr); }
}
