.platter { width: 100%; max-height: max(300px, 100dvh - var(--banner) - 210px); }

@media (prefers-reduced-motion: no-preference) {
  .knife { animation: slice 2s steps(6) forwards; }
  .morsel, .rosette { animation: flash 300ms steps(1); }
  .confetti { animation: fall 3s steps(40) 3; }
}

@keyframes slice {
  20% { translate: 0 6px; }
  40%, 65% { translate: 0 -8px; }
  75%, 100% { translate: 0 var(--depth); }
}
@keyframes flash { 33% { opacity: 0; } 66% { opacity: 1; } }
@keyframes fall { to { translate: 0 var(--depth); } }
