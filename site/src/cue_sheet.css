.pin { background: none; color: var(--dim); }
.pin[aria-pressed="true"] { color: var(--proof); }
.pin[aria-pressed="true"] :global(svg) { fill: currentColor; }

.cues { width: min(34rem, 100vw); max-width: 100vw; }
.lines :global(li) { display: flex; align-items: start; gap: 0.5rem; padding-block: 0.7rem; }
.cue { flex: 1; color: var(--text); font-family: var(--font-speech); font-size: 1.3rem; line-height: 1.4; }
