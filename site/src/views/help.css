.help { width: min(36rem, 100vw - 1.5rem); font-size: 0.92rem }
h3 { margin: 0; font: bold 1.1rem var(--font-heading) }
h2 { outline: none }
p, ol, details, .samples { margin-block: 0.7rem }
li + li { margin-top: 0.35rem }
ol { padding-left: 1.3rem }
.samples { display: grid; grid-template-columns: repeat(3, minmax(0, 1fr)); gap: 0.5rem }
figure { margin: 0; padding: 0.4rem 0.6rem; border-radius: 8px; background: color-mix(in srgb, var(--part) 11%, var(--paper)) }
figcaption { margin: 0; color: var(--ink); font-weight: bold; text-align: center }
svg { display: block; width: 100%; height: 80px; fill: var(--part); stroke: var(--part) }
