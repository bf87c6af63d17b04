/* It's as wide as it can be while the whole sheet shows. */
.viewer {
  gap: 0;
  width: min(100vw - 1rem, (100dvh - 6rem) * 1.414);
  max-width: none;
  max-height: none;
  padding: 0.5rem;
}

header { display: flex; flex-flow: row; align-items: center; gap: 0.25rem; margin-bottom: 0.5rem; }
h2 { flex: none; margin: 0; font-size: 1rem; }
