.arrow, .arrow:hover, .arrow[aria-pressed] {
  /* With a gap of under a pixel, an arrow would take some of its neighbor's mouse moves. */
  --size: calc(9.75cqw - 1.5px);
  position: absolute;
  display: grid;
  place-content: center;
  width: var(--size);
  height: var(--size);
  min-width: 0;
  min-height: 0;
  background: none;
  color: var(--dough);
  cursor: pointer;
}
.arrow svg { width: max(14px, 3.8cqw); height: max(14px, 3.8cqw); }
.arrow:disabled { opacity: 0.16; cursor: default; }
.arrow.previewed { opacity: 1; color: var(--gold); }
.arrow.previewed svg { scale: 1.6; }
.arrow:focus-visible { outline-offset: -6px; }

.from-left, .from-right { left: calc(var(--crease) - var(--size) / 2); }
.from-top, .from-bottom { top: calc(var(--crease) - var(--size) / 2); }
.from-left { bottom: 100%; }
.from-right { top: 100%; }
.from-top { right: 100%; }
.from-bottom { left: 100%; }
.from-top svg { rotate: 90deg; }
.from-right svg { rotate: 180deg; }
.from-bottom svg { rotate: 270deg; }
