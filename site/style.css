@import "stet/look";

@palette { color: #f0b552; gray: cool }

:root {
  --night: #070a13;
  --panel: #0e1422;
  --edge: #232d43;
  --amber: #f0b552;
  --cream: #f4e9d0;
  --dim: #98a3ba;
  --green: #6fe0b0;
  --needle: #ff6a4d;
  --serif: "Iowan Old Style", "Palatino Linotype", Palatino, Georgia, "Liberation Serif", serif;
  --mono: ui-monospace, "SF Mono", Menlo, Consolas, "DejaVu Sans Mono", monospace;
  --font-heading: var(--serif);
}

body {
  background: radial-gradient(90rem 40rem at 35% 0, #141c33, transparent) no-repeat var(--night);
  color: var(--cream);
}

.page {
  max-width: 120rem;
  margin-inline: auto;
  padding: 0 clamp(0.6rem, 1.6vw, 1.5rem) 3rem;
}
