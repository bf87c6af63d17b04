/* It hangs from the top, so that the search box stays put as the list shrinks. */
.finder { width: min(100vw - 1rem, 68rem); max-width: none; margin-top: 6dvh; }
