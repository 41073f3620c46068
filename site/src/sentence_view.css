.sentence { color: var(--text); font-family: var(--font-speech); font-size: 1.2em; line-height: 1.4; }
.sentence b { color: white; }
.hedge { text-decoration: underline dotted var(--dim); text-underline-offset: 0.22em; }
