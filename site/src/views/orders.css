ul { display: grid; gap: 8px; padding: 0; list-style: none; }

.ticket {
  position: relative;
  display: flex;
  align-items: center;
  gap: 10px;
  margin: 0;
  padding: 4px 10px;
  border-left: 6px solid var(--green);
  background: var(--white);
  color: var(--night);
  line-height: 1.25;
}
.ready { background: #b9f2cf; }
.ticket.face-down {
  place-content: center;
  min-height: 68px;
  border: 3px solid var(--white);
  background: repeating-conic-gradient(var(--plum) 0 25%, var(--panel) 0 50%) 0 0 / 16px 16px;
  color: var(--white);
}
.face-down b { padding: 2px 6px; background: var(--night); }
.ticket p { flex: 1; display: grid; }
.ticket p span { font-size: 12px; }

.recipe { --food: 36px; display: grid; }
.recipe > :global(:first-child) { position: relative; margin-bottom: calc(var(--food) / -3); }

.price {
  display: grid;
  place-content: center;
  flex: none;
  width: 29px;
  height: 29px;
  background: var(--gold);
  font-size: 18px;
  font-weight: 700;
  clip-path: var(--notched);
}

/* The button covers the ticket, so a press anywhere on it shows the fold. */
.show, .show:hover { position: absolute; inset: 0; background: none; cursor: pointer; }
.show span {
  position: absolute;
  top: -4px;
  right: -4px;
  padding: 0 6px;
  background: #17794a;
  color: var(--white);
  font-size: 11px;
  font-weight: 700;
  line-height: 18px;
  white-space: nowrap;
}
.two-folds span { background: var(--plum); }

@media (prefers-reduced-motion: no-preference) {
  .ticket { animation: arrive 400ms steps(5); }
}

@keyframes arrive { from { opacity: 0; translate: 0 -16px; } }

/* If a ticket's height changes here, so must --orders-height in style.css. */
@media (max-width: 960px) {
  ul { grid-template-columns: repeat(3, minmax(0, 1fr)); gap: 6px; }
  .ticket {
    flex-wrap: wrap;
    align-content: start;
    justify-content: space-between;
    gap: 2px;
    padding: 5px 6px;
    border: 0;
  }
  .ticket.face-down { min-height: 50px; font-size: 11px; }
  .ticket p { flex-basis: 100%; order: 1; font-size: 11px; }
  .ticket p span { position: absolute; clip-path: var(--screen-reader-only); }
  .recipe { --food: 24px; display: flex; align-items: center; gap: 2px; }
  .recipe::before { content: "on"; font-size: 11px; }
  .recipe > :global(:first-child) { order: -1; margin: 0; }
  .price { width: 22px; height: 22px; font-size: 14px; }
  .show span { top: -10px; right: 0; padding: 0 3px; font-size: min(11px, 3vw); line-height: 14px; }
}
