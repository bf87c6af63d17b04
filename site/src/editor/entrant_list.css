.seed-number { min-width: 1.1rem; margin-inline-end: 0.3rem; color: var(--muted-foreground); font-size: 0.8rem; text-align: end; }

/* The dog's name has a line to itself, over the handler and the pool. */
.entrant { flex: 1; min-width: 0; display: grid; grid-template: auto auto / minmax(0, 1fr) auto; align-items: center; line-height: 1.2; }
.names { grid-area: 1 / 1 / 3 / 3; display: grid; grid-template: subgrid / subgrid; align-items: center; }
.dog { grid-column: 1 / 3; display: flex; min-width: 0; }
.start, .last-word, .handler { display: block; overflow: hidden; text-overflow: ellipsis; white-space: pre; }

/* If even the last word is too long, it loses its beginning. */
.last-word { flex: none; max-width: 100%; direction: rtl; }
.start + .last-word { max-width: calc(100% - 2em); }

.size { flex: none; width: 3.8rem; padding-inline: 0.5rem 1.6rem; font-size: 0.85rem; }

.tag {
  grid-area: 2 / 2;
  padding: 0.1rem 0.45rem;
  border-radius: 1rem;
  background: color-mix(in srgb, var(--tone) 20%, transparent);
  font-size: 0.75rem;
  white-space: nowrap;
}

.entrants { gap: 0.2rem; }
.entrants :global(li) { padding: 0.1rem 0.25rem; }
.add-one { display: grid; grid-template-columns: minmax(0, 1fr) auto; gap: 0.5rem; }
