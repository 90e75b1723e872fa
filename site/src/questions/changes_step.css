.topics {
  display: grid;
  grid-template-columns: repeat(auto-fill, minmax(min(100%, 16rem), 1fr));
  gap: .65rem;
}

.topic {
  display: grid;
  grid-template-columns: 3rem 1fr auto;
  align-items: center;
  gap: .7rem;
  width: auto;
  padding: .75rem;
  border: 1px solid var(--rule);
  border-radius: var(--radius);
  cursor: pointer;
}

.topic input { grid-area: 1 / 3; align-self: start; }
.topic:hover { border-color: var(--sort-edge); }
.topic:has(:checked) { border-color: var(--foreground); background: var(--paper); }
.topic small { display: block; font-weight: 400; line-height: 1.3; color: var(--muted-foreground); }

.emblem { display: grid; place-items: center; font: 400 2.2rem/1.2 var(--font-heading); }
.topic:has(:checked) .emblem span { background: var(--changed); }
.emblem-shapes span { font-style: italic; }
.emblem-widths span { padding-inline: .15em; border-inline: 1.5px solid var(--guide); }
.emblem-pairs span { letter-spacing: -.06em; }
.emblem-heights span { border-block: 1.5px solid var(--guide); }

.emblem-removals span {
  padding-inline: .15em;
  outline: 1.5px dashed var(--moved-ink);
  color: var(--sort-edge);
}
