p { margin: 0; color: #cfc4b2; }
ul { display: grid; grid-template-columns: repeat(auto-fill, minmax(min(20rem, 100%), 1fr)); gap: 0.25rem 0.5rem; margin: 0; padding: 0; list-style: none; }
li { display: grid; grid-template-columns: 5.5rem minmax(0, 1fr) auto; align-items: center; gap: 0.25rem; min-height: 2.75rem; margin: 0; padding: 0 0.4rem 0 0.75rem; border-radius: var(--radius); background: #15100b; }
.words { line-height: 1.25; white-space: nowrap; }
small { display: block; color: var(--muted-foreground); }
button { grid-column: 3; }

/* The upright line is the middle string. */
.drawing {
  position: relative;
  height: 2.1rem;
  margin-inline: 1.25rem;
  background:
    linear-gradient(#f3ead8 0 0) center / 2px 100% no-repeat,
    linear-gradient(#4a3e2e 0 0) center / 100% 1px no-repeat;
}
.drawing::before, .drawing::after { position: absolute; color: var(--muted-foreground); line-height: 2.1rem; }
.drawing::before { content: "♭"; right: calc(100% + 0.5rem); }
.drawing::after { content: "♯"; left: calc(100% + 0.5rem); }
.drawing span { position: absolute; top: 0.15rem; width: 0.85rem; translate: -50%; border-radius: 50%; background: var(--fresh); color: #15100b; font-size: 0.6rem; font-weight: 700; line-height: 0.85rem; text-align: center; }
.drawing span + span { top: 1.1rem; }
