/* These are sized by the card's slot, as the rest of it is. */
.places { grid-column: 1 / -1; display: grid; grid-template-columns: repeat(4, 1fr); gap: 2cqw; margin: 0; padding: 0 }

.places li {
  display: flex;
  align-items: center;
  justify-content: center;
  gap: 1cqw;
  height: 7.5cqw;
  margin: 0;
  border: 0.3cqw dashed;
  border-radius: 1cqw;
  color: #7a6c52;
  font: 3cqw / 1 var(--mono);
  text-transform: uppercase;
}

.places .stamped { border: 0.9cqw double; color: var(--stamp-ink); font-weight: 700; rotate: -2deg }
.places .stamped:nth-child(even) { rotate: 1.5deg }
.places :global(svg) { width: 4cqw; height: 4cqw }
.place-winter { --stamp-ink: #1f4f94 }
.place-spring { --stamp-ink: #25692f }
.place-summer { --stamp-ink: #a8234f }
.place-autumn { --stamp-ink: #a04508 }
