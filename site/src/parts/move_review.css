h2 { font-size: 1.4rem; }
h3 { flex: 1; margin: 0; font-size: 1rem; }

.risk {
  padding: 1rem;
  border-left: 4px solid var(--alarm);
  border-radius: 0.3rem;
  background: color-mix(in srgb, var(--alarm) 5%, transparent);
}
