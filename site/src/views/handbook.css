.legend { margin-bottom: 0.8rem; color: var(--dim) }
.legend b { color: var(--amber) }
.name { white-space: normal }
.name b { font: 1.1rem var(--serif) }
small { display: block; color: var(--dim) }
.owed { color: var(--amber) }

.hours { width: clamp(11rem, 16vw, 20rem) }
.hours svg { display: block; width: 100%; height: 1.1rem; overflow: visible }
.hours path { stroke: var(--dim); vector-effect: non-scaling-stroke }
.ruler { display: flex; justify-content: space-between; margin-inline: -1ch; color: var(--dim); font: 0.65rem / 1.2 var(--mono) }
rect { fill: #66718b }
.spell-clear { fill: var(--amber) }
.spell-off_air { fill: #1a2236 }
.now { fill: var(--needle) }

.next-call { display: flex; align-items: center; justify-content: space-between; gap: 0.8rem; white-space: nowrap }
