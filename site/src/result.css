/* layout.css has the card's place and sizes. */
.result {
  z-index: 2;
  border: 1px solid #ffffff2b;
  border-radius: 22px;
  background: #1c1640;
  box-shadow: 0 18px 50px #0a071f99;
  text-align: center;
}

h2 { margin: 0 }
p { margin: 0; color: #d8d1f2; text-wrap: balance }
#new-best { color: var(--shaky); font-weight: 700 }
.row { justify-content: center }
.again { background: #ffffff1f }
.ghost { justify-self: center }

ul { margin: 0; padding: 0; list-style: none }
li { color: #a59dcb }
.star { stroke-width: 1.4 }
.won { color: var(--cream) }
.won .star { color: var(--shaky); fill: currentColor }

@media (prefers-reduced-motion: no-preference) {
  .result { animation: appear 0.25s ease-out }
  .won .star { animation: appear 0.35s 0.15s cubic-bezier(0.3, 2, 0.6, 1) backwards }
  li:nth-child(2) .star { animation-delay: 0.35s }
  li:nth-child(3) .star { animation-delay: 0.55s }
}

@keyframes appear { from { opacity: 0; scale: 0.7 } }
