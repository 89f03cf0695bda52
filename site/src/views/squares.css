.square, .square:hover, .square:active {
  position: relative;
  min-width: 0;
  min-height: 0;
  background: none;
  cursor: grab;
  touch-action: pinch-zoom;
}
.square:focus-visible { outline: 3px solid var(--plum); outline-offset: -3px; }
.square:has(.held) { cursor: pointer; }
.square.closed { cursor: not-allowed; }

.held { --food: 100%; position: absolute; inset: 12%; opacity: 0; }
.square:hover .held, .square:focus-visible .held { opacity: 0.75; }

/* A tile laid here would be one fold from filling an order. */
.promising::before {
  content: "";
  position: absolute;
  inset: 32%;
  background: #17794a;
  clip-path: polygon(
    35% 0, 65% 0, 65% 35%, 100% 35%, 100% 65%, 65% 65%,
    65% 100%, 35% 100%, 35% 65%, 0 65%, 0 35%, 35% 35%
  );
}
.square.just-laid { box-shadow: inset 0 0 0 3px var(--plum); }
