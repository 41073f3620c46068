.chart { display: flex; flex-direction: column; gap: 0.35rem; outline: none; }
header { display: flex; flex: none; align-items: center; justify-content: space-between; gap: 0.5rem; height: 1.5rem; }
header small { color: var(--dim); font-size: 0.78rem; }
.picked {
  gap: 0.25rem; height: 1.5rem; min-height: 0; padding: 0 0.4rem 0 0.65rem; border: 0; border-radius: 1rem;
  background: var(--proof); color: var(--night); font-size: 0.8rem; font-weight: 700;
}

.results { display: flex; width: 100%; height: 100%; overflow: hidden; border-radius: 2px; background: var(--raised); }
.upright { flex-direction: column-reverse; }
.results i { flex-basis: 0; transition: flex-grow 0.25s; }
.win { background: var(--win); }
.draw { background: var(--draw); }
.defeat { background: var(--defeat); }

.axis {
  display: grid; grid-template-columns: repeat(40, minmax(0, 1fr)); justify-items: center;
  margin-top: 0.15rem; color: var(--dim); font-size: 0.72rem;
}

@media (prefers-reduced-motion: reduce) { .results i { transition: none; } }
