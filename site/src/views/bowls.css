div { display: grid; grid-template-columns: repeat(3, 1fr); gap: 6px; }

.bowl {
  --food: 36px;
  position: relative;
  display: grid;
  justify-items: center;
  gap: 2px;
  padding: 8px 0 4px;
  background: var(--panel);
  font-size: 12px;
  cursor: pointer;
}
.bowl:hover:enabled { background: var(--plum); }
.bowl:enabled[aria-pressed="true"] {
  background: var(--gold);
  color: var(--night);
  font-weight: 700;
}
.bowl:disabled { opacity: 0.45; cursor: default; }

.plate { padding: 4px; background: var(--dough); clip-path: var(--notched); }
.stock { position: absolute; top: 2px; right: 5px; font-weight: 700; }

@media (max-width: 960px) {
  div { grid-template-columns: repeat(6, minmax(0, 1fr)); gap: 3px; }
  .bowl { --food: 24px; font-size: 10px; }
  .stock { right: 3px; }
}
