.score { grid-area: score; display: grid; grid-template-rows: auto 1fr; gap: 0.4rem }

/* On a tablet this is under the desk, and a browser that held it still would scroll the picture. */
.score { overflow-anchor: none }

.parts { display: grid; grid-auto-rows: 1fr; gap: 0.35rem }
.parts:has(> :nth-child(7)) { grid-template-columns: repeat(2, minmax(0, 1fr)) }

.part {
  display: grid;
  grid-template: auto minmax(38px, 1fr) / minmax(0, 1fr);
  gap: 0;
  height: auto;
  padding: 0.15rem 0.35rem;
  border: 2px solid transparent;
  border-radius: 8px;
  background: color-mix(in srgb, var(--part) 11%, var(--paper));
  font-size: 0.76rem;
  font-weight: bold;
  text-align: left;
  cursor: pointer;
}

.part span { display: flex; align-items: center; justify-content: space-between; white-space: nowrap }
.part:enabled:hover { background: color-mix(in srgb, var(--part) 20%, var(--paper)) }
.part[aria-pressed="true"] { border-color: var(--part) }
.part:disabled { border: 2px dotted var(--rule); background: none; opacity: 0.75; cursor: default }
.shape { width: 100%; height: 0; min-height: 100%; overflow: visible; fill: var(--part); stroke: var(--part) }

@media (max-width: 1020px) {
  .parts, .parts:has(> :nth-child(7)) { grid-template-columns: repeat(auto-fit, minmax(78px, 1fr)); grid-auto-rows: 62px }
  .part { font-size: 0.68rem }
}

/* On a phone the cards share one row, so that the picture stays near the band. */
@media (max-width: 640px) {
  .parts, .parts:has(> :nth-child(7)) { grid: 62px / auto-flow minmax(76px, 1fr); overflow-x: auto }
}
