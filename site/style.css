@import "stet/look";

@palette { color: #c0342a; gray: warm }

:root {
  --font-heading: "Iowan Old Style", "Palatino Linotype", Palatino, Georgia, serif;
  --font-size: 15px;
  --paper: #f1e8d2;
  --cream: #fffbef;
  --ink: #3a3128;
  --faded-ink: #6d604f;
  --pine: #214a3d;
  --brass: #f0c15c;
  --red: #c0342a;
  --grass: #cfe0a2;
  --beach: #f1e6bb;
  --shallows: #9dd2dc;
  --depths: #7dbdd1;
  --lift: 0 1px 2px #3a312830, 0 5px 14px #3a312820;

  /* The table is as wide as it can be while the map and the postcards both fit in the window. */
  --table-width: max(62rem, (100dvh - 16.4rem) * 1.6 + 22rem);
}

h1, h2, h3 { font-family: var(--font-heading) }

@media (prefers-reduced-motion: reduce) {
  * { animation: none !important; transition: none !important }
}
