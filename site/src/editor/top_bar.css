.top-bar {
  display: flex;
  align-items: center;
  gap: 0.375rem;
  padding: 0.5rem 1rem;
  border-bottom: 1px solid var(--border);
}

.logo {
  display: grid;
  flex: none;
  place-items: center;
  width: 2.1rem;
  height: 2.1rem;
  border-radius: 0.6rem;
  background: linear-gradient(120deg, #c9362c 50%, #2160bd 50%);
  color: white;
  font-size: 1.25rem;
}

h1 { flex: 1; margin: 0 0.25rem; font-size: 1.1rem; line-height: 1.1; }

@media (max-width: 480px) {
  .top-bar { gap: 0.125rem; padding-inline: 0.75rem; }
  h1 { font-size: 0.85rem; }
}
