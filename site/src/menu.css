.dishes { display: grid; gap: 0.35rem }
.dish {
  display: grid;
  grid-template-columns: 2.8rem 1fr auto;
  align-items: center;
  gap: 0.7rem;
  padding: 0.5rem 0.8rem;
  border-radius: 14px;
  background: #ffffff0d;
  text-align: start;
}
.dish:hover, .dish[aria-current="true"] { background: #ffffff21 }

/* The daily salad and the banquet stand apart from the garden. */
.dish:nth-last-child(2) { margin-top: 0.7rem }

.head { width: 2.8rem; height: 2.8rem }
.about { display: grid }
small { color: #c5bde6; font-size: 0.82rem }
.stars { display: flex; gap: 0.15rem; color: #8a82b5 }
.won .star { color: var(--shaky); fill: currentColor }
.best { font-size: 0.82rem; font-weight: 700 }
