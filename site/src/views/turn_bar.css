.turn-bar {
  container-type: inline-size;
  display: flex;
  align-items: center;
  justify-content: space-between;
  gap: 8px;
  height: 28px;
}
.prompt { padding: 2px 8px; background: var(--panel); font-weight: 700; white-space: nowrap; }
.yours { background: var(--gold); color: var(--night); }
.on-trial { background: var(--white); color: var(--plum); }

@container (max-width: 480px) {
  .prompt { font-size: 13px; }
}
