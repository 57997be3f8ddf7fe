@import "stet/look";

@palette { color: #b8402c; gray: warm }

/* The colors are those of an old travel poster, so the page is always light. */
:root {
  --font-heading: "Iowan Old Style", "Palatino Linotype", Palatino, Georgia, serif;
  --radius: 10px;
  --paper: #f6edda;
  --cream: #fffaf0;
  --ink: #2f2a24;
  --rule: #dccdae;
  --pine: #28543f;
  --brick: #b8402c;
  --gold: #f3c14b;
}

h2 { font-family: var(--font-heading) }
