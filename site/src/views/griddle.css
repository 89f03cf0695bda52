.griddle {
  position: relative;
  aspect-ratio: 1;
  container-type: size;
  overflow: clip;
  user-select: none;
  background: radial-gradient(circle, #3d3550 45%, #352d47 0 60%, #2d263e 0 78%, #262036 0);
  box-shadow: inset 0 0 0 4px #574d6e, inset 0 0 0 8px var(--night);
  clip-path: var(--notched);
}

.overlay { position: absolute; inset: 0; }
.sheet { position: absolute; inset: 0; margin: auto; }

@media (prefers-reduced-motion: no-preference) {
  .folding { animation: recenter var(--folding-time) ease-in-out forwards; }
  .folding .overlay { opacity: 0; }
}

@keyframes recenter { to { transform: scale(var(--zoom)) translate(var(--slide)); } }
