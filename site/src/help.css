.help { width: 44rem; max-width: calc(100vw - 2rem); }
h2 { outline: none; }
