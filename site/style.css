@import "stet/look";

@palette { color: #b8372e; gray: warm }

:root {
  --font-heading: "Iowan Old Style", "Palatino Linotype", Palatino, Georgia, serif;
  --radius: 10px;
  --ground: light-dark(#f4ecda, #171a26);
  --paper: light-dark(#fffcf4, #222738);
  --ink: light-dark(#25304a, #f3ecda);
  --rule: light-dark(#e0d5bc, #3a4159);
  --gold: #e8b23a;
}

html, body { background: var(--ground); color: var(--ink) }
h1, h2 { font-family: var(--font-heading); margin: 0 }
h2 { font-size: 1.15rem }
p { margin: 0 }

/* Each instrument has one color, for its player's jacket, its page and its notes. */
.piccolo { --part: light-dark(#b5449c, #e07fcb) }
.flute { --part: light-dark(#1f7fc4, #5db2ef) }
.clarinet { --part: light-dark(#6f52c7, #a68ff2) }
.cornet { --part: light-dark(#d03a34, #f4736b) }
.horn { --part: light-dark(#cf7a0a, #f2a73d) }
.alto_sax { --part: light-dark(#0f8f8f, #3fc7c2) }
.tenor_sax { --part: light-dark(#85871a, #c0c24c) }
.trombone { --part: light-dark(#94552f, #cf9068) }
.euphonium { --part: light-dark(#41559c, #93a3dc) }
.tuba { --part: light-dark(#2f8a45, #66c47b) }

.panel {
  background: var(--paper);
  border: 1px solid var(--rule);
  border-radius: 12px;
  padding: 0.7rem 0.8rem;
  min-width: 0;
}

@media (prefers-reduced-motion: reduce) {
  *, ::before, ::after { animation: none !important; transition: none !important }
}
