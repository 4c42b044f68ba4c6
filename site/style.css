@import "stet/look";

/* The page is a workshop by lamplight, so it's always dark. Each view has a sheet beside its file. */
@palette { color: #e2ad4e; gray: warm }

:root {
  --font-heading: "Iowan Old Style", "Palatino Linotype", Palatino, "Book Antiqua", Georgia, serif;
  --radius: 0.6rem;
  --brass: #e2ad4e;
  --glow: #ffc861;
  --felt: #ad2c34;
  --aim: #7cc4b8;
  --fresh: #f58a5b;
  --inherited: #7fa7e0;
}

body { min-height: 100dvh; background: radial-gradient(ellipse at 50% -10%, #3a2715, #15100b 70%) fixed; }

.workshop {
  display: grid;
  grid-template-columns: minmax(0, 1fr);
  gap: 0.75rem;
  max-width: 84rem;
  margin-inline: auto;
  padding: 0.75rem 1rem 1rem;
  background: none;
}

h1 { margin: 0; font-size: 1.5rem; font-weight: 500; }
h2 { margin: 0; font-family: var(--font-heading); font-size: 1.3rem; font-weight: 500; }

dialog h2 + p { margin-top: 0.5rem; }

.panel {
  display: flex;
  flex-direction: column;
  gap: 0.6rem;
  min-width: 0;
  padding: 0.85rem 1rem;
  border: 1px solid #3b3125;
  border-radius: var(--radius);
  background: rgb(30 24 18 / 0.9);
}

.bench { display: grid; grid-template-columns: 19rem minmax(0, 1fr) 18rem; gap: 0.75rem; }

.verdict-clean { --verdict: #8fd19a; }
.verdict-close { --verdict: #f0cd6a; }
.verdict-off { --verdict: #ff8a80; }

.workshop [role="tabpanel"] { margin: 0; padding: 0; }

/* A long heading wraps, so that the table of grades fits wherever its rows aren't cards. */
.ledger th, .ledger th * { white-space: normal; }
.ledger th button { text-align: inherit; }

/* Each entry sets --kin to the color that it explains. */
.color-key { display: flex; flex-wrap: wrap; justify-content: center; gap: 0 1.25rem; margin: 0; padding: 0; color: #cfc4b2; font-size: 0.8rem; list-style: none; }
.color-key li { margin: 0; }
.color-key li::before { content: ""; display: inline-block; width: 0.65rem; height: 0.65rem; margin-inline-end: 0.4rem; border-radius: 2px; background: var(--kin); }

@media (max-width: 70rem) {
  .bench { grid-template-columns: minmax(0, 1fr) 17rem; }
  .bench > .job { grid-column: 1 / -1; }
}

@media (max-width: 46rem) {
  .workshop { padding-inline: 0.5rem; }
  .bench { grid-template-columns: minmax(0, 1fr); gap: 0.5rem; }
  .panel { padding: 0.7rem 0.75rem; }
  h1 { font-size: 1.2rem; }
}

/* Where the rows are cards, their figures stand side by side, each under its heading. */
@container (max-width: 48rem) {
  .ledger tbody tr { display: grid; grid-template-columns: 1.15fr 1fr 1fr 1fr 1.2fr; gap: 0 0.25rem; padding-block: 0.4rem; }
  .ledger td { display: block; grid-area: 2 / auto; align-self: end; padding: 0; text-align: start; }
  .ledger td::before { display: block; float: none; width: auto; margin: 0; padding: 0; font-size: 0.7rem; line-height: 1.2; white-space: normal; }
  .ledger td:first-child { grid-area: 1 / 1; }
  .ledger td.card-top { grid-area: 1 / 5; }
}
