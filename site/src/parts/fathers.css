#father-verdict { font-size: 1.15rem; }

.window { display: grid; grid-template-columns: auto auto 1fr auto; gap: 0.4rem 0.9rem; margin: 0; padding: 0; list-style: none; }
li { display: grid; grid-column: 1 / -1; grid-template-columns: subgrid; align-items: center; }
.badge { justify-self: start; }
.axis { display: flex; grid-column: 3; justify-content: space-between; }

/* There's a tick for each of the window's 36 days. */
.lane {
  position: relative;
  height: 1.7rem;
  overflow: hidden;
  border-radius: 0.4rem;
  background: linear-gradient(to left, var(--border) 1px, var(--muted) 1px) 0 0 / calc(100% / 36) 100%;
}

.bar {
  position: absolute;
  inset-block: 0;
  overflow: hidden;
  border-radius: 0.4rem;
  box-shadow: inset 0 0 0 1px var(--fence);
  background: var(--grass);
  font-size: 0.8rem;
  line-height: 1.7rem;
  text-align: center;
  white-space: nowrap;
  print-color-adjust: exact;
}
.suitor .bar { box-shadow: none; background: var(--hide); }
.ruled-out .bar { background: repeating-linear-gradient(135deg, var(--muted-foreground) 0 2px, transparent 2px 7px); opacity: 0.5; }

@media (width < 40rem) {
  .window { grid-template-columns: auto auto 1fr; row-gap: 0.8rem; }
  li { row-gap: 0.3rem; }
  li > small { text-align: end; }
  .lane, .axis { grid-row: 2; grid-column: 1 / -1; }
}
