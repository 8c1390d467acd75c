.relatives { display: grid; gap: 0.35rem; margin: 0; padding: 0; list-style: none; }
li { display: flex; flex-wrap: wrap; align-items: baseline; gap: 0.1rem 0.6rem; }
strong { min-width: 3.8rem; }
.badge { white-space: normal; }
button { align-self: start; justify-self: start; }
