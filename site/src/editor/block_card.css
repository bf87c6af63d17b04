.block { display: grid; flex: 1; grid-template-columns: minmax(0, 1fr); gap: 0.4rem; min-width: 0; font-size: 0.875rem; }
.line { display: flex; align-items: center; gap: 0.35rem; }

.kind {
  display: grid;
  flex: none;
  place-items: center;
  width: 1.9rem;
  height: 1.9rem;
  border-radius: 0.45rem;
  background: var(--tone);
  color: white;
}

.kind + input { flex: 1; min-width: 0; font-size: 1rem; font-weight: 600; }
.kind + input:not(:hover, :focus) { border-color: transparent; background: none; box-shadow: none; }
select { width: auto; }
