.desk { grid-area: desk; padding-top: 0.5rem }

.bars { display: grid; grid-template-columns: repeat(8, minmax(0, 1fr)); gap: 2px; margin: 0; border: 0; box-shadow: none; overflow: visible }

.bars :global([role="tab"]) {
  display: grid;
  grid-template-columns: minmax(0, 1fr);
  gap: 0;
  height: auto;
  min-width: 0;
  margin: 0;
  padding: 1px 2px 2px;
  border: 2px solid transparent;
  border-radius: 8px;
  box-shadow: none;
}

.bars :global([role="tab"]:hover) { background: var(--ground) }
.bars :global([role="tab"][aria-selected="true"]) { border-color: var(--gold); background: color-mix(in srgb, var(--gold) 14%, transparent) }
.bar-name { font-size: 0.72rem; line-height: 1.2 }
.thumbnail { width: 100%; height: 34px; stroke: var(--rule); stroke-width: 2 }
.pegged-part { stroke: var(--part); transition: stroke 1s }
.bar { margin: 0; padding: 0.5rem 0 0 }

/* This keeps its room when no cue is on show, so that the buttons below it stay still. */
.reckoning { min-height: 1.2em; margin-top: 0.4rem; font-size: 0.82rem; line-height: 1.2 }
.reckoning span { display: inline-block; margin-right: 0.4rem }
.reckoning span::before { content: ""; display: inline-block; width: 9px; height: 9px; margin-right: 0.3rem }
.key-accounted::before { border-radius: 50%; background: var(--ink); opacity: 0.45 }
.key-unheard::before { border: 2px solid var(--unheard); rotate: 45deg }

.legend { display: flex; flex-wrap: wrap; align-items: center; gap: 0.3rem 0.4rem; margin-top: 0.5rem }
.caption { flex: 1 1 12rem; font-size: 0.82rem; line-height: 1.2 }
.listening { display: flex; flex-wrap: wrap; gap: 0.3rem 0.4rem }
.legend i { display: inline-block; width: 22px; border-radius: 6px }
.key-heard { height: 5px; background: var(--ink) }
.key-scored { height: 11px; background: linear-gradient(90deg, #1f7fc4, #d03a34, #cf7a0a); opacity: 0.5 }

details { margin: 0; padding: 0; border: 0; font-size: 0.82rem }
details p + p { margin-top: 0.3rem }
summary { width: fit-content; min-height: 24px; padding: 0 }

@media (max-width: 500px) {
  .word { font-size: 0 }
  .reckoning { min-height: 2.4em }
  .caption { flex-basis: 100% }

  /* These share one row, so that the tracing paper's controls fit on screen with the picture. */
  .desk { padding-bottom: 0.25rem }
  .listening { flex: 1; gap: 0.25rem }
  .listening button { position: relative; flex: 1 1 0; height: auto; min-height: 2.4rem; padding: 0.2rem; font-size: 0.76rem; line-height: 1.1; white-space: normal }
  .legend i { position: absolute; inset: auto 25% 1px; width: auto; height: 4px }
}
