.planner { display: grid; grid-template-columns: minmax(0, 2fr) minmax(0, 3fr); align-items: start; gap: 2rem; }
.planner :global(.multi-select) { max-height: 11rem; overflow-y: auto; }
h2 { font-size: 1.2rem; }

.destinations { display: grid; gap: 0.4rem; }
.destinations label { display: flex; align-items: center; gap: 0.7rem; padding: 0.45rem 0.8rem; border: 1px solid var(--border); border-radius: var(--radius); cursor: pointer; }
.destinations label:has(:checked) { border-color: var(--primary); background: color-mix(in srgb, var(--grass) 50%, transparent); }
.destinations input + span { display: grid; flex: 1; }

@media (width < 52rem) {
  .planner { grid-template-columns: minmax(0, 1fr); }
}
