/* layout.css has the toolbar's place and sizes. A press anywhere but on a button goes through to
   the game. */
header { z-index: 1; pointer-events: none }
h1 { font-weight: 800; text-shadow: 0 2px 12px #120e3080 }

button { border: 1px solid #ffffff38; border-radius: 2rem; color: inherit; background: #1c164099; pointer-events: auto }
button:hover { background: #3a2f78 }
