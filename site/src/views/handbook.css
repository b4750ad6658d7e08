.legend { margin-bottom: 0.8rem; color: var(--dim) }
.legend b { color: var(--amber) }
.name b { font: 1.1rem var(--serif) }
small { display: block; color: var(--dim) }

.hours svg { display: block; width: clamp(10rem, 20vw, 20rem); height: 0.9rem }
rect { fill: #66718b }
.spell-clear { fill: var(--amber) }
.spell-off_air { fill: #1a2236 }
.now { fill: var(--needle) }
