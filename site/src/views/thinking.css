.trial-controls { display: grid; grid-template-columns: 1fr 1fr; gap: 6px; margin-bottom: 2px; }
button { padding: 0 2px; font-size: 13px; line-height: 1.1; white-space: normal; }
button:only-child { grid-column: 1 / -1; }
button:disabled { opacity: 0.45; cursor: default; }

.notes {
  padding: 8px 12px;
  background: var(--white);
  color: var(--night);
  font-size: 12px;
  line-height: 1.5;
}
ol { padding-left: 4ch; }
li { margin: 0; }
li::marker { color: var(--plum); }
.ending { padding-top: 6px; font-weight: 700; }
