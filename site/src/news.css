.news {
  grid-area: news;
  align-content: center;
  min-height: 2.1rem;
  margin: 0;
  color: var(--ivory);
  font: 1.1rem/1.05 var(--font-heading);
  text-align: center;
}

b { color: var(--seat-light) }

@media (width < 60rem) {
  .news { font-size: 0.92rem }
}
