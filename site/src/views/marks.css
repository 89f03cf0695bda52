.marks, .flap, .landing { position: absolute; inset: 0; pointer-events: none; }
.flap {
  background: repeating-linear-gradient(45deg, var(--hatching));
  mix-blend-mode: multiply;
}
.landing {
  background: rgb(255 250 240 / 0.12);
  box-shadow: 0 0 0 3px var(--white), 0 0 0 5px var(--night);
}

/* The flap is on one side of the crease, and where it lands is on the other. */
.from-left .flap, .from-right .landing {
  left: calc(var(--crease) - var(--flap));
  width: var(--flap);
}
.from-left .landing, .from-right .flap { left: var(--crease); width: var(--flap); }
.from-top .flap, .from-bottom .landing {
  top: calc(var(--crease) - var(--flap));
  height: var(--flap);
}
.from-top .landing, .from-bottom .flap { top: var(--crease); height: var(--flap); }

.mark { position: absolute; aspect-ratio: 1; display: grid; place-items: center; }
.carried { --food: 50%; outline: 2px dashed var(--cocoa); outline-offset: -7px; opacity: 0.8; }

.pair {
  --food: 100%;
  position: relative;
  display: block;
  width: 100%;
  aspect-ratio: 1;
  background: var(--white);
  box-shadow: 0 0 0 3px var(--night);
}
.pair.fills { background: #b9f2cf; box-shadow: 0 0 0 3px var(--green); }
.pair.risk { box-shadow: 0 0 0 3px var(--plum); }
.upper, .lower { position: absolute; left: 20%; width: 60%; height: 60%; }
.upper { top: 0; }
.lower { bottom: 0; }

@media (prefers-reduced-motion: no-preference) {
  .met .upper { animation: come-down 900ms steps(3) infinite; }
}

@keyframes come-down { from { translate: 0 -25%; } 60% { translate: 0 0; } }
