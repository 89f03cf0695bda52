.trial-controls { display: flex; flex-wrap: wrap; gap: 6px; }
button { flex: 1 0 40%; padding-inline: 2px; font-size: 13px; }
button:disabled { opacity: 0.45; cursor: default; }
