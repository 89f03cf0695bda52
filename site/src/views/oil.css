.strip { position: absolute; pointer-events: none; }
[data-edge="top"] { inset: 0 0 auto; height: var(--thickness); }
[data-edge="bottom"] { inset: auto 0 0; height: var(--thickness); }
[data-edge="left"] { inset: 0 auto 0 0; width: var(--thickness); }
[data-edge="right"] { inset: 0 0 0 auto; width: var(--thickness); }

.spitting {
  background:
    conic-gradient(at 4px 4px, transparent 75%, var(--red) 0) 3px 5px / 29px 23px,
    conic-gradient(at 4px 4px, transparent 75%, var(--white) 0) 9px 1px / 37px 41px,
    rgb(235 90 30 / 0.3);
  box-shadow: inset 0 0 0 3px var(--red);
}
.simmering { outline: 3px dashed #e07b00; outline-offset: -3px; }

.forecast { display: flex; gap: 14px; font-size: 13px; white-space: nowrap; }
span { display: flex; align-items: center; gap: 6px; }
i { width: 16px; height: 16px; }

@media (prefers-reduced-motion: no-preference) {
  .strip.spitting { animation: spit 900ms steps(1) infinite; }
}

@keyframes spit {
  33% { background-position: 17px 14px, 25px 20px, 0 0; }
  66% { background-position: 9px 20px, 2px 33px, 0 0; }
}

@container (max-width: 480px) {
  .forecast { flex-direction: column; gap: 2px; font-size: 11px; line-height: 12px; }
  i { width: 12px; height: 12px; }
}
