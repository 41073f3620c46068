figure { flex: none; margin: 0; }
figcaption {
  display: flex; flex-wrap: wrap; justify-content: space-between; gap: 0 1rem; margin: 0 0 0.3rem;
  color: var(--dim); font-size: 0.78rem;
}

.wall { display: grid; grid-template-columns: repeat(40, minmax(0, 1fr)); gap: 2px; grid-template-rows: repeat(22, 6px); }
.wall i { border-radius: 1.5px; background: color-mix(in srgb, var(--result) 50%, var(--panel)); transition: background 0.3s, box-shadow 0.3s; }
.wall i:hover { outline: 1px solid white; }
.win { --result: var(--win); }
.draw { --result: var(--draw); }
.defeat { --result: var(--defeat); }
.wall .left-out { background: var(--raised); }
.wall i:not(.lit-none) { z-index: 1; background: var(--light); }

/* The match in play is in the last column, so there's room beside it for the dot that the caption explains. */
.in-play { position: relative; color: var(--in-play); font-weight: 700; }
.in-play::after {
  content: ""; position: absolute; top: calc(50% - 3px); left: calc(100% + 5px);
  width: 6px; height: 6px; border-radius: 50%; background: var(--in-play);
}

@media (prefers-reduced-motion: reduce) { .wall i { transition: none; } }
