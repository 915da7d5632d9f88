.podium { display: flex; flex-wrap: wrap; align-items: center; gap: 0.4rem; padding-left: 0.3rem }
p { flex: 1 1 20rem; font-size: 0.88rem; line-height: 1.3 }
.news { display: block; font: bold 1.15rem / 1.25 var(--font-heading) }
button:not(.cue, .ghost) { border: 1px solid var(--rule); background: var(--paper) }
button { height: 2.7rem }
.cue { min-width: 11rem; font-size: 1rem; font-weight: bold }

/* The buttons move with the advice, and a browser that held them still would scroll the picture. */
.podium { overflow-anchor: none }

@media (max-width: 640px) {
  p { flex-basis: 100%; min-height: 4.9rem }
  button { padding-inline: 0.5rem }
  .march small { display: none }

  /* It asks for room for its longest label, so that it stays in one row as the label changes. */
  .cue { flex: 1 0 8.75rem; gap: 0.3rem; min-width: max-content; padding-inline: 0.3rem; font-size: 0.9rem }
}
