.forecast { width: min(34rem, 100vw - 1.5rem) }
.winds { display: grid; gap: 0.5rem; margin-block: 0.8rem }

.wind {
  display: grid;
  grid-template-columns: minmax(0, 1fr);
  gap: 0.15rem;
  height: auto;
  padding: 0.5rem 0.8rem;
  border: 2px solid transparent;
  border-radius: 10px;
  background: color-mix(in srgb, var(--rule) 55%, var(--paper));
  font-size: 0.86rem;
  text-align: left;
  white-space: normal;
}

.wind:hover { border-color: var(--gold) }
.heading { display: flex; align-items: baseline; justify-content: space-between }
strong { font: bold 1.15rem var(--font-heading) }
.lineup { display: grid; grid-template-columns: repeat(10, minmax(0, 1fr)) }
