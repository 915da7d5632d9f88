@import "stet/look";

@palette { color: #b8372e; gray: warm }

:root {
  --font-heading: "Iowan Old Style", "Palatino Linotype", Palatino, Georgia, serif;
  --radius: 10px;
  --ground: #f4ecda;
  --paper: #fffcf4;
  --ink: #25304a;
  --rule: #e0d5bc;
  --gold: #e8b23a;
  --unheard: #c2185b;
}

html, body { background: var(--ground); color: var(--ink) }
h1, h2 { font-family: var(--font-heading); margin: 0 }
h2 { font-size: 1.15rem }
p { margin: 0 }
dialog { background: var(--paper); color: var(--ink) }
dialog h2 { font-size: 1.4rem }

/* Each instrument has one color, for its player's jacket, its page and its notes. */
.piccolo { --part: #b5449c }
.flute { --part: #1f7fc4 }
.clarinet { --part: #6f52c7 }
.cornet { --part: #d03a34 }
.horn { --part: #cf7a0a }
.alto_sax { --part: #0f8f8f }
.tenor_sax { --part: #85871a }
.trombone { --part: #94552f }
.euphonium { --part: #41559c }
.tuba { --part: #2f8a45 }

@media (prefers-color-scheme: dark) {
  :root { --ground: #171a26; --paper: #222738; --ink: #f3ecda; --rule: #3a4159; --unheard: #ff8ab5 }
  .piccolo { --part: #e07fcb }
  .flute { --part: #5db2ef }
  .clarinet { --part: #a68ff2 }
  .cornet { --part: #f4736b }
  .horn { --part: #f2a73d }
  .alto_sax { --part: #3fc7c2 }
  .tenor_sax { --part: #c0c24c }
  .trombone { --part: #cf9068 }
  .euphonium { --part: #93a3dc }
  .tuba { --part: #66c47b }
}

.panel {
  background: var(--paper);
  border: 1px solid var(--rule);
  border-radius: 12px;
  padding: 0.7rem 0.8rem;
  min-width: 0;
}

/* A toast stays under the header as the page scrolls, so that it can't cover the picture. */
.toasts { position: absolute !important; --toasts-inset: 2.75rem 1rem auto auto }

@media (forced-colors: active) {
  /* A high-contrast theme gives chosen text a color of its own, which needs the theme's ground too. */
  .workspace :is([aria-pressed="true"], [aria-selected="true"]) {
    --part: HighlightText !important;
    border-color: Highlight !important;
    background: Highlight !important;
    color: HighlightText !important;
  }

  /* Unless the theme's color is named here, Chromium leaves it on a button that's enabled again. */
  button:disabled { border-color: GrayText !important; color: GrayText !important; opacity: 1 !important }
}

@media (prefers-reduced-motion: reduce) {
  *, ::before, ::after { animation: none !important; transition: none !important }
}
