.calendar { flex-wrap: nowrap; }
.calendar strong { min-width: 6.6rem; white-space: nowrap; font-variant-numeric: tabular-nums; }
.calendar input { flex: 1; min-width: 0; }

.risk {
  padding: 0 1rem;
  border: 1px solid color-mix(in srgb, var(--alarm) 40%, transparent);
  border-radius: var(--radius);
  background: color-mix(in srgb, var(--alarm) 6%, var(--background));
}
.risk summary { display: flex; align-items: center; gap: 0.6rem; padding-block: 0.75rem; }
.risk summary span { flex: 1; }
.risk summary :global(svg) { flex: none; color: var(--alarm); }
.risk[open] { padding-bottom: 1rem; }

.fields { display: grid; grid-template-columns: repeat(auto-fill, minmax(min(20rem, 100%), 1fr)); gap: 0.75rem; }

/* The dotted outline makes the posts, and the border under it the wire. */
.field {
  display: flex;
  flex-direction: column;
  gap: 0.75rem;
  min-height: 11rem;
  padding: 1rem;
  border: 1px solid var(--fence);
  border-radius: 0.9rem 0.4rem 1.2rem 0.5rem;
  outline: 3px dotted var(--fence);
  outline-offset: -2px;
  background: radial-gradient(ellipse at 85% 110%, var(--dry-grass), transparent 60%), var(--grass);
}
.field:nth-child(even) {
  border-radius: 0.4rem 1.2rem 0.5rem 0.9rem;
  background: radial-gradient(ellipse at 10% 100%, var(--grass), transparent 70%), var(--dry-grass);
}
.field header { display: flex; align-items: start; gap: 0.25rem; }
.field hgroup { flex: 1; min-width: 0; overflow-wrap: anywhere; }
.field header .button { flex: none; }
.field h2 { margin: 0; font-size: 1.2rem; }
.field hgroup p { margin: 0; color: inherit; font-size: 0.85rem; opacity: 0.8; }

.grazing { display: flex; flex: 1; flex-wrap: wrap; place-content: center; align-items: end; gap: 0.6rem 0.5rem; }
.grazing a { display: grid; justify-items: center; color: inherit; font-size: 0.7rem; text-decoration: none; transition: scale 0.12s; }
.grazing a:hover { scale: 1.15; }
.grazing span { max-width: 6rem; padding: 0 0.3rem; overflow: hidden; border-radius: 0.3rem; text-overflow: ellipsis; white-space: nowrap; }
.at-risk span { background: var(--alarm); color: var(--background); font-weight: 700; }

.pose-1, .pose-4 { translate: 0.1rem -0.25rem; }
.pose-2 { translate: -0.1rem 0.2rem; }
.pose-1 :global(svg), .pose-3 :global(svg) { scale: -1 1; }
