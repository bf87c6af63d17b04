.format { display: grid; max-width: 19rem; padding-block: 0.15rem; white-space: normal; }
.blocks { gap: 0.6rem; }
.blocks > :global(li) { align-items: start; gap: 0.15rem; padding: 0.5rem 0.4rem 0.6rem 0.15rem; }
