.bars { display: grid; flex: 1; margin-inline: -0.4rem; }
.bar {
  display: grid; grid-template-columns: 0.55rem 5.6rem 1fr 2.3rem; gap: 0.4rem; align-items: center;
  width: 100%; height: auto; min-height: 0; padding: 0 0.4rem; border-radius: 4px;
  font-size: 0.86rem; line-height: 1.3rem; text-align: start;
}
.bar:hover { background: var(--raised); }
.crest { height: 0.65rem; border-radius: 1px 1px 50% 50%; }
.track { height: 0.65rem; }
.share { color: var(--dim); font-size: 0.78rem; font-variant-numeric: tabular-nums; text-align: end; }

.has-pick .bar[aria-pressed="false"]:not(:hover) .track { opacity: 0.4; }
.bar[aria-pressed="true"] { background: var(--raised); box-shadow: inset 0 0 0 1px var(--proof); color: var(--proof); font-weight: 700; }
