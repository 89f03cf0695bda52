.marks, .flap, .landing { position: absolute; inset: 0; pointer-events: none; }
.flap {
  --depth: var(--flap);
  background: repeating-linear-gradient(45deg, var(--hatching));
  mix-blend-mode: multiply;
}
.landing {
  --depth: var(--landing);
  background: rgb(255 250 240 / 0.12);
  box-shadow: 0 0 0 3px var(--white), 0 0 0 5px var(--night);
}

/* The flap is on one side of the crease, and where it lands is on the other. */
.from-left .flap, .from-right .landing {
  left: calc(var(--crease) - var(--depth));
  width: var(--depth);
}
.from-left .landing, .from-right .flap { left: var(--crease); width: var(--depth); }
.from-top .flap, .from-bottom .landing {
  top: calc(var(--crease) - var(--depth));
  height: var(--depth);
}
.from-top .landing, .from-bottom .flap { top: var(--crease); height: var(--depth); }

/* The landing ends with the sheet. This stands for the rest, which wouldn't fit on the griddle. */
.overhang {
  --reach: min(10.7cqw, 7cqw + 15px);
  position: absolute;
  display: flex;
  justify-content: center;
  background: rgb(255 250 240 / 0.16);
}
.overhang b {
  padding-inline: 6px;
  background: var(--white);
  color: var(--night);
  font-size: max(10px, 2.2cqw);
  line-height: 1.2;
  text-align: center;
  white-space: nowrap;
}
.from-left .overhang, .from-right .overhang { width: var(--reach); writing-mode: vertical-rl; }
.from-top .overhang, .from-bottom .overhang { height: var(--reach); }
.from-left .overhang { inset: 0 auto 0 100%; align-items: start; }
.from-right .overhang { inset: 0 100% 0 auto; align-items: end; }
.from-top .overhang { inset: 100% 0 auto; align-items: end; }
.from-bottom .overhang { inset: auto 0 100%; align-items: start; }

.mark { position: absolute; aspect-ratio: 1; display: grid; place-items: center; }
.carried { --food: 50%; outline: 2px dashed var(--cocoa); outline-offset: -7px; opacity: 0.8; }

.pair {
  --food: 100%;
  position: relative;
  display: block;
  width: 100%;
  aspect-ratio: 1;
  background: var(--white);
  box-shadow: 0 0 0 3px var(--night);
}
.pair.fills { background: #b9f2cf; box-shadow: 0 0 0 3px var(--green); }
.pair.risk { box-shadow: 0 0 0 3px var(--plum); }
.upper, .lower { position: absolute; left: 20%; width: 60%; height: 60%; }
.upper { top: 0; }
.lower { bottom: 0; }

@media (prefers-reduced-motion: no-preference) {
  .met .upper { animation: come-down 900ms steps(3) infinite; }
}

@keyframes come-down { from { translate: 0 -25%; } 60% { translate: 0 0; } }
