.tag {
  position: absolute;
  top: 0.5rem;
  translate: -50%;
  padding: 0.1rem 0.45rem;
  border: 1px solid #98a3ba66;
  border-radius: 1rem;
  background: var(--night);
  color: var(--dim);
  font: 0.75rem / 1.4 var(--mono);
  white-space: nowrap;
  cursor: pointer;
}

.tag.logged { border-color: var(--night); background: var(--cream); color: var(--night) }

/* The closest stations are a 25th of the whole picture apart. */
.tag.packed { padding-inline: clamp(0px, 2cqw - 1.5ch - 1px, 0.45rem); font-size: min(0.75rem, 1.7cqw) }

@media (max-width: 44rem) {
  .tag { padding-inline: 0.35rem; font-size: 0.62rem }
  .tag.crowded { top: 0.9rem; padding: 3px; font-size: 0 }
}
