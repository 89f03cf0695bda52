.griddle {
  position: relative;
  aspect-ratio: 1;
  container-type: size;
  overflow: clip;
  user-select: none;
  background: radial-gradient(circle, #3d3550 45%, #352d47 0 60%, #2d263e 0 78%, #262036 0);
  box-shadow: inset 0 0 0 4px #574d6e, inset 0 0 0 8px var(--night);
  clip-path: var(--notched);
}

/* A trial is played on paper, pinned to a drawing board. */
.scratch {
  background:
    conic-gradient(from 90deg at 1px 1px, transparent 25%, #8558ad 0) 0 0 / 16px 16px,
    var(--plum);
  box-shadow: none;
  outline: 3px dashed var(--white);
  outline-offset: -3px;
}
.tag {
  position: absolute;
  width: min-content;
  padding: 0.8cqw 1.4cqw;
  background: var(--white);
  color: var(--plum);
  font-size: max(9px, 2.6cqw);
  font-weight: 700;
  line-height: 1.1;
  text-transform: uppercase;
}

.overlay { position: absolute; inset: 0; }
.sheet { position: absolute; inset: 0; margin: auto; }

.ruler {
  position: absolute;
  display: flex;
  font-size: max(10px, 2.4cqw);
  font-weight: 700;
  line-height: 1;
  text-shadow: 1px 1px var(--night);
  pointer-events: none;
}
.ruler span { flex: 1; display: grid; place-content: center; }
.letters { inset: auto 0 calc(100% + 6px); }
.numbers { inset: 0 calc(100% + 7px) 0 auto; flex-direction: column; }

@media (prefers-reduced-motion: no-preference) {
  .folding { animation: recenter var(--folding-time) ease-in-out forwards; }
  .folding .overlay { opacity: 0; }
}

@keyframes recenter { to { transform: scale(var(--zoom)) translate(var(--slide)); } }
