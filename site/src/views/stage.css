.stage { display: grid; grid-template-columns: minmax(0, 1fr); align-content: start; gap: 0.55rem }

/* This reaches from the stage to where the window's foot was, and takes no room from anything. */
.prop { position: absolute; width: 1px; height: calc(100dvh - var(--from)); overflow-anchor: none }
