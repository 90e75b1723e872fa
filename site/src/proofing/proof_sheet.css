.proof, .comparison { display: grid; grid-template-columns: minmax(0, 1fr); gap: .9rem; }

.galleys {
  display: grid;
  grid-template-columns: repeat(auto-fit, minmax(min(100%, 28rem), 1fr));
  gap: 1rem;
  align-items: start;
}

.outcome { font: italic 1.15rem/1.3 var(--font-heading); }

.strip-title, .strip-scale {
  display: flex;
  justify-content: space-between;
  gap: 0 1rem;
  font-variant-numeric: tabular-nums;
}

.strip-title { flex-wrap: wrap; font-size: .9rem; }
.tally { font-weight: 600; }
.measure, .strip-scale { color: var(--muted-foreground); }
.strip-scale { font-size: .78rem; text-align: center; }
.strip-scale span:is(:first-child, :last-child) { flex: none; }

.strip {
  position: relative;
  display: flex;
  align-items: end;
  gap: 1px;
  height: 2.5rem;
  margin-block: .6rem .45rem;
}

.strip input {
  position: absolute;
  inset: 0;
  width: 100%;
  height: 100%;
  margin: 0;
  opacity: 0;
  cursor: ew-resize;
  appearance: none;
}

.strip input::-webkit-slider-thumb { appearance: none; width: 4px; height: 2.5rem; }
.strip input::-moz-range-thumb { width: 4px; height: 2.5rem; border: 0; }
.strip:has(:focus-visible) { outline: 2px solid var(--guide); outline-offset: 4px; }
.bar { flex: 1; height: 16%; background: var(--rule); }
.bar.is-moved { height: 55%; background: var(--moved); }
.bar.is-resized { height: 100%; background: var(--moved-ink); }
.bar.current { position: relative; }

.bar.current::after {
  content: "";
  position: absolute;
  inset: auto -3px -4px;
  height: calc(2.5rem + 8px);
  border: 2px solid var(--guide);
  border-radius: 4px;
}

.legend {
  display: flex;
  flex-wrap: wrap;
  gap: .25rem 1.1rem;
  margin: 0;
  padding: 0;
  list-style: none;
  font-size: .85rem;
}

.legend li { display: flex; align-items: center; gap: .4rem; margin: 0; }
.legend li::before { content: ""; width: .7rem; height: 1rem; border: 1px solid var(--sort-edge); }
.legend .is-changed::before { background: var(--changed); }
.legend .is-moved::before { background: var(--moved-tint); }
.legend .is-missing::before { background: var(--missing); }
