.pin { background: none; color: var(--dim); }
.pin[aria-pressed="true"] { color: var(--proof); }
.pin[aria-pressed="true"] :global(svg) { fill: currentColor; }

.cues { width: min(34rem, 100vw); max-width: 100vw; }
.lines :global(li) { display: flex; align-items: start; gap: 0.5rem; padding-block: 0.7rem; }
.entry { flex: 1; }
.cue { color: var(--text); font-family: var(--font-speech); font-size: 1.3rem; line-height: 1.4; }
.out-of-date .cue { color: var(--dim); }
.out-of-date small { color: var(--in-play); font-weight: 700; }
