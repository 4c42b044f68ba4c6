.advice { display: grid; gap: 0.4rem; justify-items: start; padding-inline-start: 0.75rem; border-inline-start: 3px solid var(--brass); }
p { margin: 0; color: #cfc4b2; font-size: 0.9rem; line-height: 1.45; }
strong { color: var(--foreground); font-size: 1.05rem; }
button { margin-top: 0.25rem; }
