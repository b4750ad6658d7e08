.welcome, .silence {
  position: absolute;
  bottom: 3.2rem;
  left: 50%;
  translate: -50%;
  width: min(27rem, 100% - 2rem);
  padding: 1.3rem 1.5rem;
  border: 1px solid #f0b55255;
  border-radius: 12px;
  background: #0a0f1ce8;
  box-shadow: 0 10px 50px #000;
  text-align: center;
  text-wrap: balance;
}

.welcome { display: grid; justify-items: center; gap: 0.8rem }
.welcome h2 { font: italic 1.5rem / 1.2 var(--serif) }
.welcome p { color: var(--dim) }
.silence { padding: 0.5rem 1rem; pointer-events: none }

@media (max-width: 44rem) {
  .welcome { gap: 0.4rem; padding: 0.7rem; font-size: 0.8rem }
  .welcome h2 { font-size: 1.05rem }
}
