.piece { position: relative; }

.face {
  position: absolute;
  inset: 0;
  container-type: size;
  background: var(--light-square);
  box-shadow: inset 0 0 0 1px rgb(140 79 43 / 0.3);
}
.dark-square { background-color: var(--dark-square); }

/* A square that has been folded shows the side that was on the griddle. */
.toasted {
  --scorch: linear-gradient(var(--toast), var(--toast));
  background-image: var(--scorch), var(--scorch), var(--scorch), var(--scorch);
  background-position: 12% 14%, 84% 26%, 28% 86%, 76% 72%;
  background-size: 18% 6%, 6% 6%, 12% 6%, 6% 6%;
  background-repeat: no-repeat;
}

.filling { position: absolute; inset: 12%; --food: 100%; }
.buried::after {
  content: "";
  position: absolute;
  inset: 0;
  background: linear-gradient(transparent 76%, var(--light-square) 0) 0 0 / 100% 8.333%;
}

/* A flap's hatching stops short of each filling, and a dotted edge takes the place of its stripes. */
.on-flap { background: var(--light-square); box-shadow: 0 0 0 2px var(--light-square); }
.on-flap.buried { outline: 2px dotted var(--cocoa); outline-offset: 1px; }
.on-flap.buried::after { content: none; }

/* Stripes would wash out a filling this small. */
@container (max-width: 30px) {
  .buried::after { content: none; }
}

.lowest {
  --food: 100%;
  position: absolute;
  inset: 60% 3% 3% 60%;
  padding: 1px;
  background: var(--white);
  box-shadow: 0 0 0 1px var(--night);
}

.dough { perspective: 1400px; }
.flying { --reach: calc(var(--to-crease) * 100%); z-index: 1; transform-style: preserve-3d; }
.flying .face { backface-visibility: hidden; }
.flying .face:last-child { transform: rotate3d(var(--axis), 180deg); }
.from-left { --axis: 0, 1, 0; transform-origin: var(--reach) 50%; }
.from-right { --axis: 0, -1, 0; transform-origin: calc(100% - var(--reach)) 50%; }
.from-top { --axis: -1, 0, 0; transform-origin: 50% var(--reach); }
.from-bottom { --axis: 1, 0, 0; transform-origin: 50% calc(100% - var(--reach)); }

@media (prefers-reduced-motion: no-preference) {
  .flying { animation: swing var(--folding-time) ease-in-out forwards; }
}

@keyframes swing {
  from { transform: rotate3d(var(--axis), 0deg); }
  to { transform: rotate3d(var(--axis), 180deg); }
}
