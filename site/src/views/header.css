header { display: flex; flex-wrap: wrap; align-items: baseline; gap: 0 1.2rem; padding-left: 0.3rem }
h1 { font-size: 1.6rem; font-style: italic }
.billing { font-size: 0.86rem }
.tools { display: flex; align-self: center; margin-left: auto }
.tools button { color: var(--ink) }

@media (max-width: 860px) {
  header { gap: 0 }
  h1 { font-size: 1.25rem }
  .billing { order: 1; width: 100%; font-size: 0.78rem }
  .new { padding-inline: 0.5rem }
}
