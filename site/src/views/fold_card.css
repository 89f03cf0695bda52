.box, .outcome { display: grid; gap: 8px; }
.box { padding: 10px 12px; background: var(--panel); font-size: 13px; line-height: 1.35; }
.fold-name { font-weight: 700; }

.meeting {
  display: grid;
  grid-template-columns: 36px 1fr;
  align-items: center;
  gap: 12px;
  padding: 1px 3px;
}
.meeting b { display: block; color: var(--white); }
.meeting, .leaves { color: var(--faint); }
.turning { color: #ff9d94; }
.maybe { color: var(--faint); }
.good { color: #7ee6a9; }
.last-fold strong { color: var(--gold); }

.aftermath { display: flex; align-items: center; gap: 12px; }
.miniature { position: relative; flex: none; }

.buttons { display: flex; align-items: center; gap: 8px; min-height: 38px; color: var(--faint); }
.buttons .primary { flex: 1; }

@media (max-width: 960px) and (max-height: 720px) {
  .box { gap: 4px; padding-block: 6px; }
}
