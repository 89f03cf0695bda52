.market { position: absolute; inset: 0; width: 100%; height: 100%; }

@media (prefers-reduced-motion: no-preference) {
  .lantern { animation: sway 4s steps(1) infinite; }
  .dhow { animation: bob 3s steps(1) infinite; }
  .cheering .onlooker { animation: jump 400ms steps(1) 8; }
}

@keyframes sway { 50% { translate: 1px 0; } }
@keyframes bob { 50% { translate: 0 1px; } }
@keyframes jump { 50% { translate: 0 -3px; } }
