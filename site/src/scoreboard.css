.scoreboard { container-type: inline-size; display: flex; flex-wrap: wrap; align-items: center; justify-content: space-between; gap: 0.4rem 0.5rem; padding: 0.45rem 0.9rem; }
.stage { width: 4.6rem; color: var(--dim); font-size: 0.72rem; font-weight: 700; letter-spacing: 0.06em; line-height: 1.2; text-transform: uppercase; }
.stage.in-play { color: var(--in-play); }
.whistle { width: 5.6rem; padding-inline: 0; }

/* The score has room for 30–30, so the buttons stay under the pointer as it changes. */
.sides { display: grid; flex: 1; grid-template-columns: 1fr 4.6rem 1fr; align-items: center; }
output { color: white; font-size: 1.5rem; font-weight: 700; font-variant-numeric: tabular-nums; line-height: 1; text-align: center; }
.club { display: flex; align-items: center; justify-content: end; gap: 0.25rem; }
.club.away { flex-direction: row-reverse; justify-content: start; }
.club b { margin-inline: 0.3rem; border-bottom: 2px solid; white-space: nowrap; }

@container (max-width: 36rem) {
  .sides { order: 1; flex-basis: 100%; }
  .stage { width: auto; }
}

@container (max-width: 26rem) {
  .club, .club.away { flex-wrap: wrap; justify-content: center; }
  .club b { flex-basis: 100%; text-align: center; }
}
