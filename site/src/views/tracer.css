.tracer { grid-area: tracer; display: grid; align-content: start; gap: 0.4rem; font-size: 0.86rem; line-height: 1.35 }
header { display: flex; flex-wrap: wrap; align-items: center; justify-content: space-between; gap: 0.25rem }
.readers { display: flex; flex-wrap: wrap; gap: 0.25rem }
.readers button { padding-inline: 0.45rem; border-left: 5px solid var(--part) }
.readers [aria-pressed="true"] { border-color: var(--part); background: color-mix(in srgb, var(--part) 22%, var(--paper)); color: var(--ink) }
.slider { display: grid; grid-template-columns: 1fr 2.2rem; align-items: center; text-align: right }
.slider input { width: 100%; margin: 0 }
.verdict { font-weight: bold }
.fits { color: var(--success-text, var(--success)) }
.offer, .offer:hover { border-color: #b9831c; background: #ffdf7e; color: #33230f }
.choices { display: flex; gap: 0.25rem }
.choices button { height: auto; min-height: 1.7rem; padding-inline: 0.45rem }
.offer { flex: 1; white-space: normal }
