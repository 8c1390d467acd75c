.sire { display: inline-flex; align-items: center; gap: 0.7rem; padding-block: 0.3rem; }
.standing { display: inline-grid; justify-items: start; gap: 0.2rem; padding-block: 0.2rem; font-weight: normal; text-decoration: none; }
.standing:hover { text-decoration: underline; }
