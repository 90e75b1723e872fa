.steps { display: flex; flex-wrap: wrap; gap: .25rem .9rem; }

.steps button {
  display: flex;
  align-items: center;
  gap: .4rem;
  padding-block: .3rem;
  font-size: .9rem;
  color: var(--muted-foreground);
}

.steps button:hover, .steps [aria-current] { color: var(--foreground); }

.step-number {
  display: grid;
  place-items: center;
  width: 1.6rem;
  height: 1.6rem;
  border: 1px solid var(--sort-edge);
  border-radius: 50%;
  font-size: .78rem;
}

[aria-current] { font-weight: 600; }

[aria-current] .step-number {
  background: var(--foreground);
  border-color: var(--foreground);
  color: var(--paper);
}

@media (max-width: 52rem) {
  .steps { order: 3; width: 100%; gap: .25rem .5rem; }
  .steps button:not([aria-current]) .step-label { display: none; }
}
