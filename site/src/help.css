p { margin: 0; color: #d8d1f2 }
ul { display: grid; gap: 0.6rem; margin: 0; padding: 0; list-style: none }
li { display: grid; grid-template-columns: 2.4rem 1fr; align-items: center; gap: 0.8rem }

.swatch { height: 0.8rem; border-radius: 3px }
.firm { background: var(--firm) }
.shaky { background: repeating-linear-gradient(90deg, var(--shaky) 0 5px, #86672f 5px 8px) }
.off { border: 2px dashed var(--off) }
