.coronation {
  display: grid;
  grid-template: "guest dais cook" / minmax(200px, 270px) minmax(0, 640px) minmax(200px, 270px);
  justify-content: center;
  gap: 22px;
  padding: 20px 16px 12px;
}
.dais { grid-area: dais; display: grid; align-content: start; justify-items: center; gap: 14px; }
.guest { grid-area: guest; --livery: #17794a; }
.cook { grid-area: cook; --livery: var(--red); }

h2 { --lettering: 25px; }
.speech { min-height: 2.8em; font-size: 16px; line-height: 1.4; text-align: center; }

.claimant { display: grid; align-content: start; grid-template-columns: minmax(0, 1fr); }
.claimant :global(.portrait) {
  width: 100%;
  height: 190px;
  padding-top: 10px;
  background: var(--plum);
}
h3 { padding: 4px; background: var(--livery); font-size: 15px; text-align: center; }
.takings {
  --lettering: 40px;
  display: flex;
  align-items: baseline;
  justify-content: center;
  gap: 10px;
  padding: 16px 0;
}

ul { display: grid; gap: 4px; padding: 0; list-style: none; }
li {
  display: flex;
  align-items: center;
  gap: 8px;
  margin: 0;
  padding: 4px 10px 4px 4px;
  background: var(--panel);
}
li p { flex: 1; font-size: 13px; line-height: 1.2; }
li b { color: var(--gold); font-size: 17px; }
.pairing { display: flex; padding: 3px; background: var(--dough); }
small, .unfilled { display: block; color: var(--faint); font-size: 11px; }
.unfilled { padding-top: 10px; font-size: 12px; text-align: center; }

@media (prefers-reduced-motion: no-preference) {
  .coronation { animation: appear 600ms steps(5); }
  .claimant :global(.crown) { animation: descend 1400ms steps(12); }
}

@keyframes appear { from { opacity: 0; } }
@keyframes descend { from { translate: 0 -12px; } }

@media (max-width: 960px) {
  .coronation {
    grid-template: "dais dais" "guest cook" / 1fr 1fr;
    gap: 14px 8px;
    max-width: 620px;
    margin: auto;
    padding: 14px 8px;
  }
  .dais { gap: 10px; }
  h2 { --lettering: 15px; }
  .speech { min-height: 4.2em; font-size: 13px; }
  .claimant { grid-template-columns: 1fr 1fr; }
  .claimant :global(.portrait) { height: 82px; }
  h3, ul, .unfilled { grid-column: 1 / -1; }
  .takings {
    --lettering: 25px;
    grid-area: 1 / 2;
    flex-direction: column;
    align-items: center;
    gap: 2px;
    padding: 0;
    background: var(--panel);
  }
  .pairing { flex-direction: column; }
}
