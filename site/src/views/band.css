.band {
  position: relative;
  flex: 1;
  min-height: 20rem;
}

.glass {
  position: absolute;
  inset: 0;
  display: grid;
  grid-template: 3.9rem minmax(0, 1fr) / minmax(0, 1fr);
  overflow: clip;
  background: #050812;
  cursor: grab;
  touch-action: pan-y;
  user-select: none;
}

.glass:active { cursor: grabbing }

.scale {
  position: relative;
  container-type: inline-size;
  border-bottom: 1px solid #f0b55266;
  mask: linear-gradient(90deg, #0000 0.5rem, #000 2rem calc(100% - 2rem), #0000 calc(100% - 0.5rem));
}

.scale span {
  position: absolute;
  bottom: 0;
  translate: -50%;
  padding-bottom: 0.5rem;
  background: linear-gradient(var(--amber) 0 0) bottom / 1px 0.45rem no-repeat;
  color: var(--amber);
  font: 0.7rem var(--mono);
}

/* Labels fade as they slide off, but the whole band stays still. Its ends are a 32nd of the way in. */
.scale.whole { mask: none }

@container (width < 36rem) {
  .scale.whole span:is(:first-of-type, :last-of-type) { display: none }
}

.beyond {
  position: absolute;
  inset-block: 3.9rem 0;
  background: repeating-linear-gradient(135deg, #050812 0 9px, #141b2c 9px 10px);
}

/* The set hears what lies between the borders. The needle stops above the picture, to hide none of it. */
.needle {
  position: absolute;
  inset-block: 2rem 0;
  translate: -50%;
  border-inline: 1px solid #f4e9d030;
  background: linear-gradient(var(--needle) 0 0) top / 3px 2rem no-repeat;
}

.needle.locked { --needle: var(--green) }

/* Its rows are level with the picture's, and its top hides the scale, which isn't its own. */
.strip {
  position: absolute;
  inset: 0 auto 0 0;
  display: grid;
  grid-template: inherit;
  width: clamp(3.6rem, 10%, 7rem);
  background: var(--panel);
  box-shadow: 0 0 0 2px var(--amber), 0 0 16px 6px #000;
}

.strip.above { inset: 0 0 0 auto }
.strip b { padding-top: 0.7rem; color: var(--amber); font: 0.75rem var(--mono); text-align: center }
