/* The margins line the columns up with the slider's thumbs. */
.plot { display: flex; flex: 1; flex-direction: column; min-height: 9rem; margin-inline: 12px; }
.seasons { display: grid; flex: 1; grid-template-columns: repeat(40, minmax(0, 1fr)); cursor: crosshair; touch-action: pan-y; user-select: none; }
.season { padding-inline: 1px; opacity: 0.22; }
.season:hover { filter: brightness(1.35); }
.selected { opacity: 0.9; }

.legend { display: flex; flex-wrap: wrap; justify-content: center; gap: 0 0.8rem; margin: 0; color: var(--dim); font-size: 0.82rem; }
.legend b { color: var(--text); }
.legend span::before { content: ""; display: inline-block; width: 0.6rem; height: 0.6rem; margin-inline-end: 0.3rem; border-radius: 2px; }
.win::before { background: var(--win); }
.draw::before { background: var(--draw); }
.defeat::before { background: var(--defeat); }
