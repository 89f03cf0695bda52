.turn-bar {
  container-type: inline-size;
  display: flex;
  align-items: center;
  justify-content: space-between;
  gap: 8px;
  height: var(--turn-bar);
}
.prompt { padding: 2px 8px; background: var(--panel); font-weight: 700; }
.yours { background: var(--gold); color: var(--night); }
.on-trial { background: var(--white); color: var(--plum); }

@container (max-width: 480px) {
  /* Two lines of it fit in the bar. */
  .prompt {
    align-content: center;
    min-height: 24px;
    padding-block: 0;
    font-size: 13px;
    line-height: 14px;
  }
}
