.welcome { display: grid; grid-template-columns: 1fr 1fr; gap: 1.5rem 4rem; align-items: center; }
h1 { font-size: clamp(2.4rem, 5.4vw, 4.1rem); line-height: 1; letter-spacing: -.025em; }
h1 em { display: block; color: var(--primary-text); }
p { margin-top: 1.1rem; max-width: 30rem; font-size: 1.08rem; color: var(--muted-foreground); }
.cases { margin-top: 1.1rem; }
.cases button { background: var(--sheet); border: 1px solid var(--sort-edge); }
.cases button:hover { border-color: var(--foreground); }

@media (max-width: 52rem) {
  .welcome { grid-template-columns: 1fr; }
}
