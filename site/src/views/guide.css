.guide { --column-width: 16rem; --gap: 2rem }
section { --gap: 0.7rem }
h2 { color: var(--amber); font: italic 1.3rem var(--serif) }
p { font: 1.05rem / 1.5 var(--serif) }
