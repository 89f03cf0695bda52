ul { display: grid; gap: 10px; padding: 0; list-style: none; line-height: 1.4; }
li { margin: 0; }
b { color: var(--gold); }

.primer ul { padding: 12px; background: var(--panel); color: var(--faint); font-size: 13px; }
.primer b { color: var(--white); }

.help { width: min(780px, 100vw - 16px); max-width: none; }
header { display: flex; align-items: center; justify-content: space-between; gap: 12px; }

.recipes { grid-template-columns: repeat(auto-fill, minmax(220px, 1fr)); font-size: 12px; }
.recipes li { display: flex; align-items: center; gap: 8px; }
.recipes b { display: block; }
.pairing { display: flex; padding: 4px; background: var(--dough); }
