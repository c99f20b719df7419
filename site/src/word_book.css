progress { width: 100% }
.entries { height: min(24rem, 45dvh); max-height: min(24rem, 45dvh); overflow: auto }

/* A phone needs this room for the third column. */
@media (width < 25rem) {
  .word-book { padding-inline: 0.9rem }
}
