ul { display: grid; gap: 2px; padding: 0; list-style: none; }
.dish {
  display: flex;
  align-items: center;
  gap: 8px;
  margin: 0;
  padding: 3px 10px;
  background: var(--panel);
  font-size: 13px;
}
.dish span { flex: 1; }
.dish b { color: var(--gold); }
.dish small { font-size: 11px; white-space: nowrap; }
.dish small, .none-yet { color: var(--faint); }

.flags { pointer-events: none; }
.flags > div { display: flex; flex-wrap: wrap; align-content: start; gap: 1px; padding: 3px; }

/* Flags shrink until --across of them fit along each side of their square. */
.flags .flag { width: min(16px, 100% / var(--across) - 1px); height: auto; aspect-ratio: 1; }

/* Yours, hers and a maybe dish's flags differ in shape as well as in color. */
.flag { display: block; flex: none; width: 16px; height: 16px; box-shadow: 0 0 0 1px var(--night); }
.flag::after {
  content: "";
  display: block;
  height: 100%;
  background: var(--white);
  clip-path: polygon(50% 20%, 80% 70%, 20% 70%);
}
.owned-by-guest { background: #17794a; }
.owned-by-cook { background: var(--red); border-radius: 50%; }
.owned-by-nobody { background: var(--plum); outline: 1px dashed var(--white); border-radius: 5px; }
.overturned { rotate: 180deg; }
