.masthead {
  display: flex;
  flex-wrap: wrap;
  align-items: center;
  gap: 0.4rem 0.8rem;
  min-height: 4rem;
  padding-block: 0.5rem;
}

.masthead h1 { margin-right: auto; font: italic 1.8rem var(--serif) }
.when { display: flex; align-items: baseline; gap: 0 0.8rem }
.date { font: 1.05rem var(--serif); white-space: nowrap }
.dozes { display: flex; gap: 0.8rem }
.clock { display: flex; align-items: baseline; gap: 0.6rem; color: var(--dim) }
.clock b { color: var(--cream); font: 1.5rem var(--mono) }

@media (max-width: 68rem) {
  .masthead h1 { width: 100% }
  .when { margin-right: auto }
}

@media (max-width: 48rem) {
  .when { flex-direction: column }
  .dozes { width: 100% }
  .dozes button { flex: 1 }
}

@media (max-width: 23rem) {
  .dusk :global(svg) { display: none }
  .dozes { gap: 0.5rem }
  .masthead button { padding-inline: 0.5rem }
}
