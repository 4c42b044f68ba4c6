.instrument {
  grid-column: 1 / -1;
  display: grid;
  grid-template-columns: 6.5rem minmax(0, 1fr);
  gap: 0.5rem 0.75rem;
}

.tools { display: flex; flex-direction: column; gap: 0.5rem; }
.strip { padding-inline: 0.5rem; }
.strip[aria-pressed="true"] { background: var(--felt); border-color: var(--felt); color: white; }

.fork {
  flex: 1;
  display: grid;
  place-content: center;
  justify-items: center;
  gap: 0.5rem;
  border: 1px solid var(--border);
  border-radius: var(--radius);
  background: var(--card);
  font-size: 0.85rem;
}
.fork svg { height: 8rem; fill: none; stroke: #9aa1a8; stroke-width: 5; stroke-linecap: round; }
.fork[aria-pressed="true"] { border-color: var(--brass); }
.fork[aria-pressed="true"] svg { stroke: #f3f6f8; filter: drop-shadow(0 0 6px var(--glow)); }

.case { overflow-x: auto; border-radius: var(--radius); background: #0b0806; }
.action { min-width: 56rem; }

.plate {
  display: grid;
  grid-template-columns: repeat(13, 1fr) 0.75fr;
  height: clamp(10.5rem, 100dvh - 38.5rem, 15rem);
  /* From the top, these are the iron plate, the pressure bar and the soundboard. */
  background: linear-gradient(#97752f, #6d511e 4.3rem, #d9c48d 4.3rem, #77653c 4.7rem, #1f140b 4.7rem, #43291499 6rem, #4b2f17);
  border-bottom: 5px solid var(--felt);
}

.trichord { display: grid; grid-template-columns: repeat(3, 1fr); padding-inline: 7%; }
.trichord.is-chosen { background: rgb(255 226 160 / 0.16); }

.wire { position: relative; --pin-top: 1.5rem; }
.wire-left { --pin-top: 0.25rem; }
.wire-right { --pin-top: 2.7rem; }
.wire::before {
  content: "";
  position: absolute;
  inset: calc(var(--pin-top) + 0.75rem) calc(50% - 1px) 0;
  background: #a39d92;
}
.wire.is-ringing::before { background: #fff4d6; box-shadow: 0 0 7px 2px var(--glow); }

.pin, .string { position: absolute; min-height: 0; padding: 0; }
.pin {
  top: var(--pin-top);
  left: calc(50% - 0.75rem);
  width: 1.5rem;
  height: 1.5rem;
  border-radius: 50%;
  background: radial-gradient(circle at 35% 30%, #8f959c, #24262a 75%);
  box-shadow: 0 2px 3px rgb(0 0 0 / 0.6);
}
.pin::after { content: ""; position: absolute; inset: 30%; border-radius: 1px; background: #d5dade; rotate: 20deg; }
.pin:hover { filter: brightness(1.4); }
.pin[aria-pressed="true"] { background: var(--glow); box-shadow: 0 0 0 3px #1a120a, 0 0 0 5px #fff4d6; }
.pin[aria-pressed="true"]::after { background: #1a120a; }

.string { inset: 4.7rem 0 0; width: 100%; border-radius: 0; background: none; }
.string::after {
  content: "";
  position: absolute;
  inset: calc(50% - 1.4rem) 1px;
  background: linear-gradient(90deg, #d04548, var(--felt) 60%, #781c22);
  clip-path: polygon(0 0, 100% 0, 72% 100%, 28% 100%);
  opacity: 0;
  translate: 0 -0.5rem;
  transition: opacity 0.15s, translate 0.15s;
}
@media (hover: hover) { .string:hover::after { opacity: 0.45; } }
.string[aria-pressed="true"]::after { opacity: 1; translate: 0; }

.keys { position: relative; height: 7.5rem; }
.key {
  position: absolute;
  top: 0;
  height: 100%;
  display: flex;
  flex-direction: column-reverse;
  align-items: center;
  justify-content: flex-start;
  gap: 0;
  padding: 0 0 0.2rem;
  border: 1px solid #1a120a;
  border-top: 0;
  border-radius: 0 0 6px 6px;
  background: linear-gradient(#cfc6b2, #f6efdf 25%);
  color: #3a2f22;
  font-size: 0.85rem;
  font-weight: 600;
  outline-offset: -4px;
}
.key.is-black { z-index: 1; height: 52%; background: linear-gradient(#0d0b0a, #2b2724); color: #d9cfbc; box-shadow: 0 3px 4px rgb(0 0 0 / 0.5); }
.key[aria-pressed="true"] { background: linear-gradient(#c9963a, #ffd98a); color: #2a1c08; }

.mark { padding: 0 0.4rem; border-radius: 1rem; background: var(--verdict); color: #15100b; font-size: 0.7rem; line-height: 1.35; }
.unison-state { font-size: 0.68rem; font-style: italic; font-weight: 400; line-height: 1.4; white-space: nowrap; }

.legend { grid-column: 2; display: flex; flex-wrap: wrap; gap: 0 1.5rem; margin: 0; color: var(--muted-foreground); font-size: 0.8rem; }

@media (max-width: 40rem) {
  .instrument { grid-template-columns: minmax(0, 1fr); }
  .tools { flex-direction: row; }
  .tools > * { flex: 1; }
  .fork { display: flex; align-items: center; }
  .fork svg { height: 2rem; }
  .legend { grid-column: 1; }
}
