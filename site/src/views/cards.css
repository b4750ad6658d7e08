/* Everything on a card is sized by its slot, so it looks the same large or small. */
.slot { position: relative; container-type: inline-size }

.qsl {
  position: relative;
  display: grid;
  grid-template-columns: 1fr 30cqw;
  align-items: center;
  gap: 2cqw;
  padding: 3cqw;
  border-radius: 1cqw;
  background: #f8efd8;
  color: #352a18;
  print-color-adjust: exact;
}

.qsl > :global(svg:first-child), .qsl > p { grid-column: 1 / -1 }
.qsl header { position: absolute; top: 5.5cqw; left: 7cqw; color: #f8efd8 }
.qsl b { font: 900 12cqw / 1 var(--serif); letter-spacing: 0.8cqw; text-shadow: 0.5cqw 0.5cqw #0006 }
.qsl h3 { color: inherit; font: italic 5.2cqw / 1.1 var(--serif) }
.qsl small, dt { display: block; color: inherit; font: 2.4cqw / 1.7 var(--mono); letter-spacing: 0.2cqw; text-transform: uppercase }
.qsl dl { display: flex; gap: 4cqw; margin: 0 }
.qsl dd { margin: 0; color: #9c2410; font: 700 3.5cqw / 1.1 var(--mono); white-space: nowrap }

.qsl > p {
  padding-top: 2cqw;
  border-top: 1px solid #352a1844;
  color: #22305a;
  font: italic 3.5cqw / 1.2 var(--serif);
}

.stamp-count { margin-bottom: 0.8rem; color: var(--dim) }

.album {
  display: grid;
  grid-template-columns: repeat(auto-fill, minmax(min(19rem, 100%), 1fr));
  gap: 1.6rem;
  padding: 0.5rem;
}

.album .slot { rotate: -1deg; transition: rotate 0.2s }
.album .slot:nth-child(3n + 2) { rotate: 1.2deg }
.album .slot:hover { rotate: 0deg }
.album button { position: absolute; inset: 0; width: 100%; height: 100%; background: none }

.in-hand { width: min(40rem, 100vw - 1.5rem); max-width: none }
.in-hand .slot { overflow: clip }
.in-hand footer { display: flex; flex-wrap: wrap; align-items: center; gap: 0.6rem; margin-top: 1rem }
.tally { margin-right: auto; color: var(--dim) }

/* The card comes out of its slot a line at a time, as if from a press. */
@media screen and (prefers-reduced-motion: no-preference) {
  .in-hand .qsl { animation: feed 1.1s steps(14) }
}

@keyframes feed { from { translate: 0 -100% } }

@media print {
  .in-hand { background: none }
  .in-hand footer { display: none }
}
