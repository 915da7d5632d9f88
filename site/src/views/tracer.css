.tracer { grid-area: tracer; display: grid; align-content: start; gap: 0.4rem; font-size: 0.86rem; line-height: 1.35 }
header { display: flex; flex-wrap: wrap; align-items: center; justify-content: space-between; gap: 0.25rem }
.readers { display: flex; flex-wrap: wrap; gap: 0.25rem }
.readers button { gap: 0.28em; padding-inline: 0.45rem; border-left: 5px solid var(--part) }
.readers [aria-pressed="true"] { border-color: var(--part); background: color-mix(in srgb, var(--part) 22%, var(--paper)); color: var(--ink) }
.slider { display: grid; grid-template-columns: 1fr 2.2rem; align-items: center; text-align: right }
.slider input { width: 100%; margin: 0 }
.verdict { font-weight: bold }
.fits { color: var(--success-text, var(--success)) }
.offer, .offer:hover { border-color: #b9831c; background: #ffdf7e; color: #33230f }
.choices { display: flex; flex-wrap: wrap; gap: 0.25rem }
.choices button { flex: auto; gap: 0.25rem; padding-inline: 0.35rem }

/* On a phone, ten readers take only two rows, so that they fit on screen with the picture. */
@media (max-width: 640px) {
  .tracer { padding-top: 0.4rem; gap: 0.3rem }
  .readers { display: grid; grid-template-columns: repeat(auto-fill, minmax(66px, 1fr)); gap: 0.2rem }
  .readers button { display: block; height: 2.25rem; padding: 0; border-left-width: 4px; font-size: 0.68rem; line-height: 1.15 }
  .readers span { display: block }
}
