.notepad {
  --ink: #22305a;
  --ring: var(--ink);
  display: flex;
  flex-direction: column;
  gap: 0.55rem;
  min-height: 20.5rem;
  padding: 1.6rem 1.1rem 1rem;
  border-radius: 4px 4px 12px 12px;
  background:
    radial-gradient(circle, var(--night) 3px, transparent 4px) 0 3px / 18px 14px round no-repeat,
    radial-gradient(120% 100% at 0 20%, #f8efd8, #dccba4);
  color: #352a18;
  font: 1.02rem / 1.35 var(--serif);
}

h2 { color: var(--ink); font: italic 1.45rem / 1.1 var(--serif) }
.facts { font: 0.75rem var(--mono) }
.mistake { color: #9c2410; font-style: italic }
.owed { color: #9c2410 }
.news { display: contents }
.news p { padding: 0.3rem 0.5rem; border: 3px double; border-radius: 6px; color: #25692f; font-weight: 700 }
.notepad > :global(.staff) { width: 100%; height: 4.4rem; color: var(--ink) }

/* A taller notepad would stretch the picture beside it, each time that the needle crossed a station. */
.notepad:has(.owed) > :global(.staff) { height: 2.6rem }

.stamp {
  display: flex;
  align-items: center;
  justify-content: center;
  gap: 0.4rem;
  min-height: 2.3rem;
  padding: 0.1rem 0.5rem;
  border: 1px solid var(--ink);
  border-radius: 6px;
  color: var(--ink);
  font: 0.95rem / 1 var(--serif);
  text-align: center;
}

.stamp:hover { background: var(--ink); color: var(--cream) }
.notepad > .stamp { margin-top: auto }
.pair { display: grid; grid-template-columns: 1fr 1fr; gap: 0.4rem; margin-top: auto }

.choices { display: grid; gap: 0.35rem; margin: auto 0 0; padding: 0 }
.choices li { display: grid; grid-template-columns: 9rem 1fr; gap: 0.4rem; color: var(--ink) }
