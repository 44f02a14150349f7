@import "stet/look";

@palette { color: #1f6f8f; gray: warm }

:root {
  --font-size: 14px;

  /* Each color means one thing, in the grid and in the panels beside it. */
  --clean: light-dark(#4aa3c7, #2f7fa3);
  --knotted: light-dark(#f0a92e, #a86f12);
  --tangled: light-dark(#a87c5c, #87664e);
  --upward: light-dark(#cf2a4e, #d93a5c);
  --upward-text: light-dark(#bd1f42, #ff8fa6);
  --reach: light-dark(#7048d6, #b39aff);
}

[data-shade="changed"] { --shade: color-mix(in srgb, var(--reach) 46%, transparent) }
[data-shade="direct"] { --shade: color-mix(in srgb, var(--reach) 29%, transparent) }
[data-shade="indirect"] { --shade: color-mix(in srgb, var(--reach) 13%, transparent) }

h1, h2, h3, p { margin: 0 }
h2 { font-size: 1.1rem }
