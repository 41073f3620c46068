.pin { background: none; color: var(--dim); }
.pin[aria-pressed="true"] { color: var(--proof); }
.pin[aria-pressed="true"] :global(svg) { fill: currentColor; }

.cues { width: min(34rem, 100vw); max-width: 100vw; padding-top: 0; scroll-padding-top: 6rem; }
.top {
  position: sticky; top: 0; z-index: 1; display: flex; flex-wrap: wrap; align-items: baseline; justify-content: space-between;
  gap: 0.2rem 1rem; padding-block: 1.2rem 0.8rem; background: inherit;
}
.top h2 { margin: 0; font-size: 1.2rem; }
.followed { display: flex; flex-wrap: wrap; align-items: baseline; gap: 0 0.75rem; margin: 0; }
.followed b { color: white; font-size: 1.2rem; font-variant-numeric: tabular-nums; }
.followed span { color: var(--dim); font-weight: 700; }
.followed .in-play { color: var(--in-play); }

.lines :global(li) { display: flex; align-items: start; gap: 0.5rem; padding-block: 0.7rem; }
.entry { flex: 1; }
.cue { color: var(--text); font-family: var(--font-speech); font-size: 1.3rem; line-height: 1.4; }
.out-of-date .cue { color: var(--dim); }
.out-of-date small { color: var(--in-play); font-weight: 700; }
