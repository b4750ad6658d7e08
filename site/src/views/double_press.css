.cover {
  position: fixed;
  z-index: 100;
  width: 64px;
  height: 64px;
  translate: -50% -50%;
}
