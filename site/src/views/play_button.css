.play {
  display: grid;
  grid-template-columns: auto 1fr;
  align-items: center;
  gap: 0.3rem;
  width: 9rem;
  padding: 0.1rem 0.25rem;
  border-radius: 6px;
  color: inherit;
}

.play:hover, .play[aria-pressed="true"] { background: color-mix(in srgb, currentcolor 16%, transparent) }
