p {
  position: absolute;
  inset: auto 0.4rem 0.4rem;
  z-index: 3;
  display: flex;
  align-items: center;
  gap: 1rem;
  width: fit-content;
  margin: 0 auto;
  padding: 0.5rem 1rem;
  border-radius: var(--radius);
  color: var(--ink);
  background: var(--cream);
  box-shadow: 0 6px 24px #0a071f99;
  font-size: 0.95rem;
}

button { flex: none; margin: -0.5rem; padding: 0.5rem; color: inherit; text-decoration: underline; outline-color: currentColor }
