#drop {
  position: absolute;
  inset: 0;
  width: 100%;
  height: 100%;
  background: none;
  outline: none;
  cursor: pointer;
  touch-action: pinch-zoom;
  -webkit-tap-highlight-color: transparent;
}
