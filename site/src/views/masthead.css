.masthead {
  display: flex;
  flex-wrap: wrap;
  align-items: center;
  gap: 0.4rem 0.8rem;
  min-height: 4rem;
  padding-block: 0.5rem;
}

.masthead h1 { margin-right: auto; font: italic 1.8rem var(--serif) }
.clock { display: flex; align-items: baseline; gap: 0.6rem; color: var(--dim) }
.clock b { color: var(--cream); font: 1.5rem var(--mono) }

@media (max-width: 44rem) {
  .masthead h1 { width: 100% }
  .clock { margin-right: auto }
}
