@import "stet/look";

@palette { color: #b5371f; gray: warm; buttons: ink }

/* The colors are a proofreader's: paper, a yellow highlighter, a red pen and a blue guide. */
:root {
  --radius: 6px;
  --font-size: 15px;
  --font-heading: "Iowan Old Style", "Palatino Linotype", Palatino, Georgia, "Liberation Serif", serif;
  --paper: light-dark(#f6f2e9, #191715);
  --sheet: light-dark(#fffefb, #24211e);
  --column: light-dark(#eef4f7, #1c252b);
  --guide: light-dark(#2d8fc0, #62b6e0);
  --rule: light-dark(#e0d9ca, #3a352f);
  --sort-edge: light-dark(#c4bcab, #595248);
  --changed: light-dark(#ffe37d, #63500c);
  --missing: light-dark(#d8c5f7, #533c80);
  --moved-tint: light-dark(#ffdfd6, #4d241b);
  --moved: light-dark(#ee9580, #a8513c);
  --moved-ink: light-dark(#a82a12, #ffa48f);
}

body { background: var(--paper); }
h1, h2, h3 { font-family: var(--font-heading); font-weight: 500; }

.page {
  display: grid;
  grid-template-columns: minmax(0, 1fr);
  gap: 2rem;
  max-width: 78rem;
  margin-inline: auto;
  padding: 1.25rem clamp(1rem, 3vw, 2rem) 4rem;
}

.sheet {
  min-width: 0;
  padding: clamp(1rem, 2.5vw, 1.5rem);
  background: var(--sheet);
  border: 1px solid var(--rule);
  border-radius: var(--radius);
  box-shadow: 0 10px 24px -18px #3c2a0a66;
}

.sheet h2 { font-size: 1.65rem; letter-spacing: -.01em; }
.question { display: grid; grid-template-columns: minmax(0, 1fr); gap: .9rem; max-width: none; }
.question h2 { margin-bottom: 0; }
.sheet p { margin-bottom: 0; }
.fields { display: grid; grid-auto-flow: column; grid-auto-columns: minmax(0, 1fr); gap: .75rem; }

.file-box {
  display: grid;
  justify-items: start;
  align-content: center;
  gap: .45rem;
  padding: .75rem;
  border: 1px dashed var(--sort-edge);
  border-radius: var(--radius);
}

.hint { font-size: .87rem; color: var(--muted-foreground); }

/* In their usual corner, toasts would cover the Continue button. */
.toasts { --toasts-inset: 5rem 1rem auto auto; }

/* A step's heading only takes the focus so that a screen reader starts there. */
#question { outline: none; }

.question .rows tr { --row-background: var(--sheet); }
.question .rows th { background: var(--sheet); }
.question .rows :is(td, th) { padding-inline: .3rem; }
.question .rows input { width: 100%; min-width: 2.6rem; padding-inline: .45rem; }

.sheet .style-table :is(tr, th) { --row-background: var(--sheet); background: var(--row-background); }
.sheet .style-table tr:has([aria-current="true"]) { --row-background: var(--paper); }
.sheet .style-table :is(td, th, th *, .link) { white-space: normal; }
.sheet .style-table th { vertical-align: bottom; padding-block: .35rem; }
.sheet .style-table .link { text-align: start; }

/* Five narrow columns can be compared at a glance, where 24 cards can't. */
@media (max-width: 40rem) {
  .sheet .style-table table { table-layout: fixed; width: 100%; }
  .sheet .style-table :is(td, th) { padding: .35rem .15rem; font-size: .82rem; line-height: 1.25; overflow-wrap: anywhere; }
  .sheet .style-table th { font-size: .68rem; }
  .sheet .style-table th:nth-child(1) { width: 26%; }
  .sheet .style-table th:nth-child(2) { width: 28%; }
  .sheet .style-table th:nth-child(4) { width: 19%; }
}
