@import "stet/look";

@palette { color: #f0b552; gray: cool }

:root {
  --night: #070a13;
  --panel: #0e1422;
  --edge: #232d43;
  --amber: #f0b552;
  --cream: #f4e9d0;
  --dim: #98a3ba;
  --green: #6fe0b0;
  --needle: #ff6a4d;
  --serif: "Iowan Old Style", "Palatino Linotype", Palatino, Georgia, "Liberation Serif", serif;
  --mono: ui-monospace, "SF Mono", Menlo, Consolas, "DejaVu Sans Mono", monospace;
  --font-heading: var(--serif);
  background: var(--night);
}

body {
  background: radial-gradient(90rem 40rem at 35% 0, #141c33, transparent) no-repeat var(--night);
  color: var(--cream);
}

h1, h2, h3, p { margin: 0 }

.page {
  --background: var(--night);
  --card: var(--panel);
  --popover: var(--panel);
  --muted: #151d31;
  --secondary: #1b253c;
  --accent: #26334f;
  --border: var(--edge);
  background: none;
  color: inherit;
  max-width: 120rem;
  margin-inline: auto;
  padding: 0 clamp(0.6rem, 1.6vw, 1.5rem) 3rem;
}

.desk {
  display: grid;
  grid-template-columns: minmax(0, 1fr) 21rem;
  gap: 1.25rem;
}

.set {
  position: relative;
  display: flex;
  flex-direction: column;
  min-height: clamp(34rem, 100svh - 8.5rem, 56rem);
  overflow: clip;
  border: 1px solid var(--edge);
  border-radius: 12px;
  background: var(--panel);
  box-shadow: 0 -10px 60px -20px #f0b55255;
}

.shelf { display: grid; grid-template-columns: minmax(0, 1fr); gap: 1rem; margin-top: 1.2rem }
.shelf :is(table, tr, th, td) { background: var(--night) }
.beside { display: flex; flex-direction: column; gap: 1rem }

@media (max-width: 64rem) {
  .beside { flex-flow: row wrap-reverse }
  .beside > section { flex: 1 1 19rem }
  .desk { grid-template-columns: minmax(0, 1fr) }
  .set { min-height: 34rem }
}

/* Between a phone's cards and a wide table, each row of the handbook takes two lines. */
@media (48rem < width < 72rem) {
  .shelf tr {
    display: grid;
    grid-template-columns: minmax(0, 1fr) 10rem 6rem 7rem;
    align-items: center;
    padding-block: 0.3rem;
    border-bottom: 1px solid var(--border);
  }

  .shelf tr > :is(th, td) { height: auto; padding-block: 0.2rem; border: 0; box-shadow: none }
  .shelf tr > :nth-child(5) { padding-left: 0.5rem }
  .shelf tr > :nth-child(4) { padding-right: 0 }
  .shelf tr > :last-child { grid-column: span 2 }
}

@media print {
  .page:has(dialog) > :not(dialog) { display: none }
}
