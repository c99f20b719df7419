progress { width: 100% }
.entries { height: min(24rem, 45dvh); max-height: min(24rem, 45dvh); overflow: auto }
