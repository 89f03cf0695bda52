.box {
  display: grid;
  gap: var(--preview-gap);
  padding: var(--preview-padding) 12px;
  background: var(--panel);

  /* If these change, so must --preview-text in style.css. */
  font-size: 13px;
  line-height: 1.35;
}
.outcome { display: grid; gap: 8px; }
.fold-name { font-weight: 700; }

.meeting {
  display: grid;
  grid-template-columns: 36px 1fr;
  align-items: center;
  gap: 12px;
  padding: 1px 3px;
}
.meeting b { display: block; color: var(--white); }
.meeting, .leaves { color: var(--faint); }
.turning { color: #ff9d94; }
.maybe { color: var(--faint); }
.good { color: #7ee6a9; }
.last-fold strong { color: var(--gold); }

.aftermath { display: flex; align-items: center; gap: 12px; }
.miniature { position: relative; flex: none; }

.buttons {
  display: flex;
  align-items: center;
  gap: 8px;
  min-height: var(--button-height);
  color: var(--faint);
}
.buttons .primary { flex: 1; }
