.whole-band {
  position: relative;
  height: 3.1rem;
  background: radial-gradient(70% 240% at 50% 100%, #ffdf9c, #e5a440 65%, #a8691e);
  box-shadow: inset 0 3px 10px #3a1d0099;
  color: #3a2208;
}

.face {
  position: absolute;
  inset: 0 1.8rem;
  background:
    repeating-linear-gradient(90deg, currentcolor 0 1px, transparent 0 calc(100% / 30)) bottom / 100% 8px no-repeat,
    repeating-linear-gradient(90deg, #3a220888 0 1px, transparent 0 calc(100% / 150)) bottom / 100% 4px no-repeat;
}

.face > * { position: absolute }
.face span { top: 0.25rem; translate: -50%; font: 700 0.85rem var(--serif) }
.face i { top: 60%; translate: -50% -50%; aspect-ratio: 1; rotate: 45deg; background: #164a4a }
.window { inset-block: 0; border-inline: 1px solid #3a220855; background: #fffbe955 }

.whole-band input {
  position: absolute;
  top: 0;
  left: calc(1.8rem - 8px);
  width: calc(100% - 3.6rem + 16px);
  height: 100%;
  margin: 0;
  appearance: none;
  background: none;
  cursor: ew-resize;
  --pointer: linear-gradient(#c2260c 0 0) center / 3px 100% no-repeat;
}

.whole-band input:disabled { cursor: not-allowed }

.whole-band input::-webkit-slider-runnable-track { height: 100%; background: none }
.whole-band input::-webkit-slider-thumb {
  appearance: none;
  width: 16px;
  height: 3.1rem;
  margin: 0;
  border: 0;
  border-radius: 0;
  background: var(--pointer);
  box-shadow: none;
}

.whole-band input::-moz-range-track, .whole-band input::-moz-range-progress { background: none }
.whole-band input::-moz-range-thumb {
  appearance: none;
  width: 16px;
  height: 3.1rem;
  margin: 0;
  border: 0;
  border-radius: 0;
  background: var(--pointer);
  box-shadow: none;
}

.slider { display: contents }

.controls {
  display: grid;
  grid-template-columns: 1fr auto minmax(0, 1fr);
  align-items: center;
  gap: 0.6rem 1rem;
  padding: 0.6rem 1rem;
  border-top: 1px solid var(--edge);
}

.tuner { display: grid; grid-template-columns: auto auto auto; place-items: center; justify-content: center; gap: 0.2rem 1rem }
.frequency { color: var(--dim); white-space: nowrap }
.frequency b { color: var(--amber); font: 2rem var(--mono); text-shadow: 0 0 18px #f0b55288 }
.hold { grid-column: 2 }
.hold[aria-pressed="true"] { background: var(--amber); color: var(--night); box-shadow: 0 0 14px #f0b55288 }

.loudness { display: flex; align-items: center; justify-content: end; gap: 0.7rem; color: var(--dim) }
.loudness input { width: 6.5rem; min-width: 0 }
.loudness > :not(.slider) { flex: none }
.power { border-radius: 50% }
.power[aria-pressed="true"] { color: var(--green); box-shadow: 0 0 0 1px var(--green), 0 0 14px #6fe0b066 }

.meter {
  width: 8.5rem;
  border-radius: 6px;
  background: radial-gradient(90% 160% at 50% 100%, #ffdf9c, #c98a30);
  box-shadow: inset 0 2px 8px #3a1d00aa;
}

.meter line { stroke: #3a2208 }
.meter text { fill: #3a2208; font: 700 9px var(--serif); text-anchor: middle; letter-spacing: 1px }
.meter circle { fill: #3a2208 }
.meter .word { fill: #ffdf9c }
.meter .pointer { stroke: #c2260c; stroke-width: 1.8 }

@media (max-width: 44rem) {
  .controls { grid-template-columns: auto minmax(0, 1fr) }
  .tuner { grid-area: 1 / 1 / 2 / 3 }
  .meter { width: 7rem }
}

@media (max-width: 23rem) {
  .controls { column-gap: 0.6rem; padding-inline: 0.6rem }
  .tuner, .loudness { column-gap: 0.4rem }
}
