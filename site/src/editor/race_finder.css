/* It hangs from the top, so that the search box stays put as the list shrinks. */
.finder { width: min(100vw - 1rem, 68rem); max-width: none; margin-top: 6dvh; }

/* A word that's wider than its column is broken, where the table would cut it. */
.finder { overflow-wrap: anywhere; }
.badge { margin-block: 0.15rem; }
