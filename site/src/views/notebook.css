.notebook { grid-area: notebook; display: flex; flex-direction: column; gap: 0.4rem; font-size: 0.86rem; line-height: 1.35 }
header { display: flex; align-items: baseline; justify-content: space-between }
ol { flex: 1 1 0; min-height: 5.5rem; margin: 0; padding: 0; overflow-y: auto; list-style: none }
li { margin: 0 }

.entry {
  display: grid;
  grid-template-columns: auto 1fr;
  align-items: center;
  gap: 0.45rem;
  width: 100%;
  padding: 0.25rem 0.35rem;
  border-radius: 6px;
  font-size: 0.82rem;
  text-align: left;
  white-space: normal;
}

button:hover { background: var(--ground) }
[aria-pressed="true"] { background: color-mix(in srgb, var(--gold) 20%, transparent) }

@media (max-width: 1020px) {
  ol { flex: auto; min-height: 0; max-height: 14rem }
}
