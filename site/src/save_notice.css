/* It goes just under the header. The sliders are too near the page's end to be scrolled up here. */
.save-notice {
  position: fixed;
  inset: 2.8rem 0.5rem auto;
  z-index: 1;
  display: flex;
  align-items: center;
  gap: 1rem;
  width: fit-content;
  margin-inline: auto;
  padding: 0.4rem 0.9rem;
  border-radius: var(--radius);
  background: var(--ivory);
  box-shadow: 0 4px 16px #0008;
  color: var(--ink);
}

button { flex: none; color: inherit; text-decoration: underline }
