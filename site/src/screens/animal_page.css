.portrait { flex-wrap: nowrap; gap: 1rem; min-width: 0; overflow-wrap: anywhere; }
.portrait :global(svg.beast) { box-sizing: content-box; width: 4rem; padding: 1rem 0.6rem; border-radius: 1rem; background: var(--grass); }

.calves { line-height: 1.9; word-spacing: 0.2rem; }

.stays { max-height: 28rem; margin: 0; padding: 0 0 0 0.4rem; overflow-y: auto; list-style: none; }
.stays li { position: relative; display: grid; margin: 0; padding: 0 0 0.7rem 1rem; border-left: 2px solid var(--border); }
.stays li::before { position: absolute; top: 0.35rem; left: -6px; width: 10px; height: 10px; border-radius: 50%; background: var(--fence); content: ""; }
