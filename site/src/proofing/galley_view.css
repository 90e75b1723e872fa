.galley { margin: 0; min-width: 0; }

figcaption {
  display: flex;
  gap: .6rem;
  margin-bottom: .35rem;
  font-size: .85rem;
  color: var(--muted-foreground);
}

figcaption b { color: var(--foreground); }
svg { display: block; width: 100%; max-width: 35rem; height: auto; }

.column { fill: var(--column); }
.edge, .sort { vector-effect: non-scaling-stroke; }
.edge { stroke: var(--guide); stroke-width: 1.5; }

.sort { fill: var(--sheet); stroke: var(--sort-edge); stroke-width: .6; }
.sort.moved { fill: var(--moved-tint); }
.sort.is-changed { fill: var(--changed); }
.sort.is-missing { fill: var(--missing); stroke: var(--foreground); stroke-width: 1; }

.letter {
  font-size: 1000px;
  text-anchor: middle;
  fill: var(--foreground);
  text-rendering: geometricPrecision;
}

.letter.moved { fill: var(--moved-ink); }
.face-serif .letter { font-family: "Times New Roman", "Liberation Serif", serif; }
.face-sans .letter { font-family: Helvetica, Arial, "Liberation Sans", sans-serif; }
.face-mono .letter { font-family: "Courier New", "Liberation Mono", monospace; }

.units { font-size: 620px; fill: var(--muted-foreground); font-variant-numeric: tabular-nums; }
.rebroken .units { fill: var(--moved-ink); font-weight: 700; }
