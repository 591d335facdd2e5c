@import "stet/look";
@import "./layout.css";

@palette { color: #9be15d; gray: cool }

:root {
  --ink: #241b3f;
  --cream: #fff8e3;
  --firm: #8dff7a;
  --shaky: #ffc23d;
  --off: #ff8a9b;
  --radius: 14px;
  --font-size: 16px;
  --font-sans: ui-rounded, "SF Pro Rounded", Nunito, "Trebuchet MS", system-ui, sans-serif;
}

body { margin: 0; background: var(--ink) }

main {
  position: fixed;
  inset: 0;
  overflow: clip;
  color: var(--cream);
  background: linear-gradient(#191545, #282063 55%, #120e30);
}

dialog { width: min(32rem, 100vw - 1.5rem); border: 1px solid #ffffff2b; border-radius: 22px; color: var(--cream); background: #1c1640 }

.toasts { --toasts-inset: 4rem 1rem auto auto }
.toast { color: var(--cream); background: #3a2f78 }
