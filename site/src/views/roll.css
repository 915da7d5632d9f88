.frame {
  display: grid;
  grid-template: minmax(0, 1fr) auto / minmax(0, 1fr);
  height: clamp(300px, 100svh - 520px, 560px);
  max-height: calc(100svh - 4px);
  padding-inline: 22px 68px;
  /* A page scrolls by whole pixels, and this makes it round toward showing all of the picture. */
  scroll-margin-block: 0.5px;
}

/* The picture gives up a line to this, so it's in sight, and neither covers nor moves anything. */
.no-sound { font-size: 0.76rem; font-weight: bold; text-align: center }

.roll {
  display: block;
  width: 100%;
  height: 100%;
  overflow: visible;
  user-select: none;
  --part: var(--ink);
}

text { font-size: 11px; font-weight: bold; fill: var(--part); stroke: var(--paper); stroke-width: 3; paint-order: stroke }
.octave { font-weight: normal; fill: var(--muted-foreground); text-anchor: end; dominant-baseline: central }
.name { dominant-baseline: central }
.thread { stroke: var(--part); opacity: 0.6; translate: 7px }
.rule { stroke: var(--rule); opacity: 0.28; shape-rendering: crispEdges }
.rule.strong { opacity: 1 }

.band { stroke: var(--part); stroke-width: 12; opacity: 0.6 }
.has-blend .band { opacity: 0.27 }
.tail { stroke: var(--part); stroke-width: 4; opacity: 0.65 }
.head { fill: var(--part); stroke: var(--paper) }

/* A pegged musician's note fades less, since it lies on a band of its own color. */
.accounted:not(.sounding) .head { fill-opacity: 0.45 }
.accounted:not(.sounding) .tail { opacity: 0.33 }
.accounted:not(.sounding) [class] > .head { fill-opacity: 0.7 }
.accounted:not(.sounding) [class] > .tail { opacity: 0.45 }

.unheard { --part: var(--unheard) }
.unheard svg { overflow: visible }
.unheard .tail { stroke-width: 3; stroke-dasharray: 1 5; opacity: 1 }
.diamond { fill: var(--paper); stroke: var(--part); stroke-width: 2 }

.playhead { fill: var(--gold); opacity: 0.2; pointer-events: none }
.sounding .band { stroke-width: 16; opacity: 1 }
.sounding .tail { stroke-width: 7; opacity: 1 }
.sounding .diamond { fill: var(--gold); stroke-width: 3 }
.sounding .head { stroke: var(--gold); stroke-width: 7; paint-order: stroke }

.has-tracing { cursor: ns-resize; touch-action: none }
.has-tracing .scored > g { opacity: 0.5 }
.traced { fill: var(--part); stroke: var(--part); stroke-width: 2 }
.glow { stroke: var(--gold); stroke-width: 26 }
.gap { fill: var(--paper); stroke: none }
.fit { stroke: var(--gold); stroke-width: 15; stroke-opacity: 0.5 }

@media (max-width: 640px) {
  .frame { height: 290px; margin-inline: -0.4rem -0.5rem }
}

/* A high-contrast theme doesn't reach a picture's text by itself. */
@media (forced-colors: active) {
  text, .octave { fill: CanvasText; stroke: Canvas }
}
