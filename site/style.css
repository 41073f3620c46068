@import "stet/look";

@palette { color: #ffc83d; gray: cool }

/* A commentary box is dark, so the page always is. Gold is kept for the proof and the selection. */
:root {
  --font-size: 14px;
  --font-speech: "Iowan Old Style", Charter, "Bitstream Charter", Georgia, serif;
  --night: #0a0f16;
  --panel: #121a24;
  --raised: #1a2532;
  --line: #263343;
  --text: #dbe3ec;
  --dim: #8fa0b3;
  --win: #35b394;
  --draw: #62748a;
  --defeat: #d9625a;
  --proof: #ffc83d;
  --better: #c792ff;
  --equal: #5cc8ff;
  --opening: #ff74b8;
  --before: #ffffff;
  --in-play: #ff8a5c;
  scrollbar-color: var(--line) transparent;
}

/* Stet's own parts take their colors from these. */
.booth {
  --background: var(--panel);
  --card: var(--panel);
  --popover: var(--raised);
  --border: var(--line);
  --secondary: var(--line);
  --muted: var(--raised);
  --muted-foreground: var(--dim);
}

html, body { background: var(--night); color: var(--text); }

.booth { max-width: 110rem; margin: 0 auto; padding: 0.75rem 1rem 1rem; background: none; }
.booth main { display: grid; grid-template-columns: minmax(0, 1fr); gap: 0.75rem; }

.masthead { display: flex; flex-wrap: wrap; align-items: center; gap: 0.5rem 1.5rem; margin-bottom: 0.75rem; }
.masthead hgroup { flex: 1 1 auto; }
.masthead h1 { margin: 0; color: white; font-family: var(--font-speech); font-size: 1.35rem; }
.masthead p { margin: 0; color: var(--dim); font-size: 0.8rem; }

.panel { min-width: 0; padding: 0.7rem 0.9rem; border: 1px solid var(--line); border-radius: 10px; background: var(--panel); }
.panel h2 { margin: 0; color: var(--dim); font-size: 0.72rem; font-weight: 700; letter-spacing: 0.09em; text-transform: uppercase; }

.charts { display: grid; grid-template-columns: minmax(0, 5fr) minmax(0, 5fr) minmax(0, 6fr) minmax(0, 8fr); gap: 0.75rem; }
.findings { display: grid; grid-template-columns: minmax(0, 5fr) minmax(0, 6fr); gap: 0.75rem; }

/* On a desk, everything fits in the window and the two lists scroll inside it. The panels only grow
   when a sentence would leave no room for its matches. */
.findings { min-height: max(32rem, 100dvh - 25.2rem); }

/* The scoreboard goes above the evidence, so that it moves neither the charts nor the list. */
.findings.with-match { grid-template-rows: auto 1fr; }
.with-match > .facts { grid-area: 1 / 1 / 3; }

/* On a smaller screen, the charts become a row to swipe through. */
@media (max-width: 1100px) {
  .charts { grid-template-columns: repeat(4, min(22rem, 88%)); overflow-x: auto; scroll-snap-type: x proximity; }
  .charts > * { scroll-snap-align: center; }
}

@media (max-width: 800px) {
  .booth { padding-inline: 0.6rem; }
  .masthead { column-gap: 0.5rem; }
  .masthead h1 { font-size: 1.2rem; }
  .findings { grid-template-columns: minmax(0, 1fr); grid-template-rows: 27rem minmax(44rem, auto); min-height: 0; }
  .findings.with-match { grid-template-rows: auto 27rem minmax(44rem, auto); }
  .with-match > .facts { grid-area: auto; }
}

/* These light a match up, wherever it's drawn. */
.lit-proof, .lit-ending { --light: var(--proof); }
.lit-before { --light: var(--before); }
.lit-equal { --light: var(--equal); }
.lit-better { --light: var(--better); }
.lit-opening { --light: var(--opening); }
.booth :is(.lit-proof, .lit-ending, .lit-before, .lit-equal, .lit-better, .lit-opening) {
  background: var(--light);
  box-shadow: 0 0 7px color-mix(in srgb, var(--light) 70%, transparent);
}
.booth .lit-ending { outline: 2px solid white; }
