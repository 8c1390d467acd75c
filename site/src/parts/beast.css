.beast { width: 2.7rem; flex: none; color: var(--hide); }
.bull { width: 3.7rem; color: var(--bull-hide); }
.heifer { width: 2.3rem; }
.steer { width: 2.4rem; color: var(--steer-hide); }
.calf { width: 1.6rem; }

.body, .far-legs { fill: currentColor; }
.far-legs { filter: brightness(0.75); }
.tail, .horn { fill: none; stroke: currentColor; stroke-width: 1.4; stroke-linecap: round; }
.horn { stroke: #a08c60; }
.face { fill: #fffaf0; stroke: currentColor; stroke-width: 0.7; }
.eye { fill: #2b1a10; }
