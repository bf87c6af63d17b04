.seed-number { min-width: 1.1rem; margin-inline-end: 0.3rem; color: var(--muted-foreground); font-size: 0.8rem; text-align: end; }
.names { flex: 1; min-width: 0; overflow: hidden; text-overflow: ellipsis; white-space: nowrap; }

.tag {
  padding: 0.1rem 0.45rem;
  border-radius: 1rem;
  background: color-mix(in srgb, var(--tone) 20%, transparent);
  font-size: 0.75rem;
  white-space: nowrap;
}

.entrants { gap: 0.2rem; }
.entrants :global(li) { padding: 0.1rem 0.25rem; }
.add-one { display: grid; grid-template-columns: minmax(0, 1fr) auto; gap: 0.5rem; }
