.tag {
  position: absolute;
  top: 0.5rem;
  translate: -50%;
  padding: 0.1rem 0.45rem;
  border: 1px solid #98a3ba66;
  border-radius: 1rem;
  background: var(--night);
  color: var(--dim);
  font: 0.75rem / 1.4 var(--mono);
  white-space: nowrap;
  cursor: pointer;
}

.tag.logged { border-color: var(--night); background: var(--cream); color: var(--night) }
