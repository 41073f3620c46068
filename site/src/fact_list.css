.facts { display: flex; flex-direction: column; contain: size; padding: 0; }
.facts > header {
  display: flex; flex-wrap: wrap; align-items: center; justify-content: space-between;
  gap: 0 1rem; padding: 0.35rem 1rem 0; border-bottom: 1px solid var(--line);
}
.facts :global([role="tablist"]) { border: 0; box-shadow: none; }
.left-out-match { margin: 0; padding: 0.4rem 1rem; border-bottom: 1px solid var(--line); background: var(--raised); font-size: 0.86rem; }
.scroller { flex: 1; min-height: 0; margin: 0; padding: 0; overflow-y: auto; }

ol { margin: 0; padding: 0; list-style: none; }
li { position: relative; margin: 0; border-bottom: 1px solid var(--line); }
li:hover { background: var(--raised); }
li.chosen { background: color-mix(in srgb, var(--proof) 9%, var(--panel)); box-shadow: inset 3px 0 var(--proof); }

.fact {
  display: grid; grid-template-columns: 1.6rem 1fr; gap: 0.4rem 0.5rem; align-items: baseline;
  width: 100%; padding: 0.8rem 3rem 0.8rem 1rem; border-radius: 0; outline-offset: -2px;
  text-align: start; white-space: normal;
}
.corner { position: absolute; inset: 0.6rem 0.5rem auto auto; }
.rank { color: var(--dim); font-weight: 700; font-variant-numeric: tabular-nums; }
.chosen .rank { color: var(--proof); }

.tags {
  grid-column: 2; display: flex; flex-wrap: wrap; align-items: center; gap: 0.2rem 0.9rem;
  color: var(--dim); font-size: 0.78rem;
}
.kind { color: var(--text); font-weight: 700; letter-spacing: 0.06em; text-transform: uppercase; font-size: 0.7rem; }
.rarity { display: inline-flex; align-items: center; gap: 2px; }
.rarity i { width: 4px; height: 10px; border-radius: 1px; background: var(--line); }
.rarity i:first-of-type { margin-inline-start: 3px; }
.rarity i.on { background: var(--text); }
.record { color: var(--proof); font-weight: 600; }

.empty { margin: 1.5rem; }
