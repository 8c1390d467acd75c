@import "stet/look";

@palette { color: #3f6b35; gray: warm }

:root {
  --font-heading: "Iowan Old Style", "Palatino Linotype", Charter, Georgia, serif;
  --grass: light-dark(#dce8bd, #25331d);
  --dry-grass: light-dark(#e9e6bd, #30331d);
  --fence: light-dark(#8a7350, #857352);
  --hide: light-dark(#a34a25, #c4663c);
  --bull-hide: light-dark(#54250f, #9a4f2c);
  --steer-hide: light-dark(#bd8a5a, #bd9468);
  --alarm: light-dark(#b3261e, #ff8a7a);
}

main.flow { max-width: 76rem; }
.brand, h2 { font-family: var(--font-heading); }
.tools { flex-wrap: nowrap; gap: 0; }
.brand svg { width: 2.1rem; height: auto; }

.pair { display: grid; grid-template-columns: repeat(auto-fit, minmax(10rem, 1fr)); gap: 1rem; }
