.evidence { display: flex; flex-direction: column; gap: 0.5rem; padding: 0.9rem 1rem 0; overflow: hidden; }
blockquote { margin: 0; padding: 0; border: 0; font-size: 1.16rem; }

.evidence :global([role="tablist"]) { flex: none; gap: 0 0.25rem; }
.evidence :global([role="tab"]) { gap: 0.5rem; height: auto; padding: 0.3rem 0.6rem; }
.swatch { flex: none; width: 0.8rem; height: 0.8rem; border-radius: 3px; }
.exhibit { text-align: start; line-height: 1.2; }
.exhibit small { display: block; color: var(--dim); font-weight: 400; }

/* The table asks for the height of its header and three rows, however many it has. */
.listing { display: flex; flex: 1; contain: size; min-height: 125px; margin: -0.5rem -1rem 0; padding: 0; }
.games { flex: 1; max-height: 100%; border: 0; border-radius: 0; }
.games :global(:is(td, th):last-child) { padding-inline-end: 1rem; }
.games :global(td), .games :global(th) { height: auto; padding: 0.25rem 0.5rem; white-space: nowrap; font-variant-numeric: tabular-nums; }
b.win { color: var(--win); }
b.in-play { color: var(--in-play); }
b.defeat { color: #f08a83; }
.games :global(tr), .games :global(th) { --row-background: var(--panel); background: var(--panel); }
