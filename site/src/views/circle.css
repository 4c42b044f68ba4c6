.circle { position: relative; width: 100%; max-width: 28rem; margin: auto; container-type: inline-size; }
svg { display: block; width: 100%; }

.kin-followed { --kin: var(--fresh); }
.kin-heir { --kin: var(--inherited); }
.kin-ancestor { --kin: #f3ead8; }
.kin-other { --kin: #75664f; }

.track { fill: none; stroke: #3b3125; stroke-width: 0.3; }
.arrow { fill: none; stroke: var(--kin); stroke-width: 0.55; }
marker path { fill: #a39d92; fill: context-stroke; }

.stop {
  position: absolute;
  display: grid;
  place-content: center;
  gap: 0;
  width: 12.4%;
  height: 12.4%;
  min-height: 0;
  padding: 0;
  translate: -50% -50%;
  border: 2px solid var(--kin);
  border-radius: 50%;
  background: color-mix(in srgb, var(--kin) 16%, #15100b);
  font-size: 3.4cqi;
  line-height: 1.1;
  text-align: center;
}
.stop small { color: inherit; font-size: 2.8cqi; }
.stop.kin-followed { background: var(--fresh); color: #15100b; }
.stop:disabled { border-style: dashed; opacity: 1; color: #8d7f69; }
.fork { --kin: #f3ead8; top: 50%; left: 50%; }
