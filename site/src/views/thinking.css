.trial-controls { display: flex; flex-wrap: wrap; gap: 6px; }
button { flex: 1 0 40%; padding-inline: 2px; font-size: 13px; }
button:disabled { opacity: 0.45; cursor: default; }

.notes {
  padding: 8px 12px;
  background: var(--white);
  color: var(--night);
  font-size: 12px;
  line-height: 1.5;
}
ol { padding-left: 4ch; }
li { margin: 0; }
li::marker { color: var(--plum); }
.ending { padding-top: 6px; font-weight: 700; }
