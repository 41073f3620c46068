.fixtures { display: flex; flex: 1 1 40rem; align-items: center; gap: 0.4rem; min-width: 0; padding: 2px; overflow-x: auto; }
.heading { flex: none; margin-inline: auto 0.3rem; color: var(--dim); font-size: 0.78rem; }
.fixture {
  display: flex; flex: none; align-items: baseline; gap: 0.35rem; width: auto; padding: 0.35rem 0.65rem 0.4rem;
  border: 1px solid var(--line); border-radius: 6px; background: var(--panel); font-size: 0.8rem; line-height: 1.25;
}
.fixture:last-child { margin-inline-end: auto; }
.fixture:hover { background: var(--raised); }
.fixture[aria-pressed="true"] { border-color: var(--proof); color: var(--proof); }
b { border-bottom: 2px solid; letter-spacing: 0.03em; }
small { color: var(--dim); }
small.score { color: white; font-size: inherit; font-weight: 700; font-variant-numeric: tabular-nums; }

@media (max-width: 1250px) { .fixtures { order: 1; flex-basis: 100%; } }
