svg { flex: 1 1 13.5rem; width: 100%; height: 0; min-height: 0; }
.land { fill: var(--raised); stroke: var(--line); stroke-width: 1.5; }

.marker { cursor: pointer; outline: none; }
.marker text { fill: var(--text); font-size: 10px; text-anchor: middle; }
/* The halo and the name take the clicks. A box around both would cover a neighbor's name. */
.halo { fill: none; stroke-width: 1.5; pointer-events: all; }
.marker:hover .halo { stroke: var(--dim); }
.marker[aria-pressed="true"] .halo { stroke: var(--proof); }
.marker[aria-pressed="true"] text { fill: var(--proof); font-weight: 700; }
.marker:focus-visible .halo { stroke: white; }
.unplayed[aria-pressed="false"], .has-pick .marker[aria-pressed="false"]:not(:hover) .ring { opacity: 0.4; }

.ring circle { fill: none; stroke-width: 5.5; }
.win { stroke: var(--win); }
.draw { stroke: var(--draw); }
.defeat { stroke: var(--defeat); }

.segmented { flex: none; align-self: center; }
