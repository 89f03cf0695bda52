.square, .square:hover, .square:active {
  position: relative;
  min-width: 0;
  min-height: 0;
  background: none;
  cursor: pointer;
}
.square:focus-visible { outline: 3px solid var(--plum); outline-offset: -3px; }
.square.closed { cursor: not-allowed; }

.held { --food: 100%; position: absolute; inset: 12%; opacity: 0; }
.square:hover .held, .square:focus-visible .held { opacity: 0.75; }
