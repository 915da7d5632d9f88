.bandstand {
  position: relative;
  overflow: hidden;
  border-radius: 12px;
  container-type: inline-size;
}

/* The striped awning, with its scalloped edge. */
.bandstand::after {
  content: "";
  position: absolute;
  inset: 0 0 auto;
  height: 28px;
  background:
    radial-gradient(20px 14px at 20px 12px, #c4443a 97%, transparent) 0 0 / 80px 28px,
    radial-gradient(20px 14px at 60px 12px, #fff8e8 97%, transparent) 0 0 / 80px 28px,
    linear-gradient(90deg, #c4443a 50%, #fff8e8 50%) 0 0 / 80px 12px repeat-x;
  filter: drop-shadow(0 2px 1px #0003);
}

.seats {
  --across: var(--seats);
  --seat-width: min(180px, 98cqw / var(--across));
  --figure-width: min(120px, var(--seat-width) * 0.9);
  --slip: 32px;
  --deck: calc(36px + var(--slip));
  --row: calc(var(--figure-width) * 130 / 110 + var(--deck));
  position: relative;
  display: grid;
  grid-template-columns: repeat(var(--across), var(--seat-width));
  grid-auto-rows: var(--row);
  justify-content: center;
  margin-top: 30px;
  background: linear-gradient(to top, #6d4930 calc(var(--deck) - 3px), #c09663 0 calc(var(--deck) + 9px), transparent 0)
    0 0 / 100% var(--row);
}

@media (pointer: coarse) {
  .seats { --slip: 40px }
}

.seat { position: relative }

.musician {
  display: grid;
  grid-template-rows: 1fr calc(var(--deck) - var(--slip));
  place-items: center;
  gap: 0;
  width: 100%;
  height: calc(100% - var(--slip));
  padding: 0;
  background: none;
  cursor: pointer;
}

.musician[aria-pressed="true"] { background: radial-gradient(closest-side, #fff6c2 35%, #fff6c200) }
.figure { width: var(--figure-width); margin-left: 8%; transform-origin: 45% 100%; transition: scale 0.2s, transform 0.25s }
.bobbing { transform: rotate(-3deg) scaleY(0.96) }
.musician:hover .figure, .musician[aria-pressed="true"] .figure { scale: 1.05 }

/* A narrow seat takes away padding, and then type size, to leave room for Euphonium's name. */
.plate {
  margin-top: 3px;
  padding: 1px min(9px, var(--seat-width) / 2 - 3.85em);
  border-radius: 12px;
  background: #4b301e;
  color: #fff4dc;
  font-size: 0.82rem;
  text-align: center;
  white-space: nowrap;
}

.musician[aria-pressed="true"] .plate { background: #ffdf7e; color: #33230f }

.stand {
  position: absolute;
  bottom: var(--deck);
  left: max(0px, 50% - 64px);
  display: grid;
  place-items: start center;
  width: 44px;
  height: 76px;
  padding: 0;
  border-radius: 4px;
  background:
    linear-gradient(#30323c 0 0) bottom / 3px 40px no-repeat,
    linear-gradient(#30323c 0 0) bottom / 22px 3px no-repeat,
    linear-gradient(#30323c 0 0) 50% var(--sheet-height) / 90% 3px no-repeat;
  opacity: 1;
  cursor: grab;
  --sheet-height: 44px;
}

.stand:disabled { cursor: default }

/* A stand reaches up to a page that's been lifted off it, so that a press there puts it down. */
.stand[aria-pressed="true"] { box-sizing: content-box; padding-top: 18px; background-origin: content-box }

.sheet {
  position: relative;
  z-index: 1;
  display: grid;
  place-items: center;
  height: var(--sheet-height);
  aspect-ratio: 0.78;
  border: 3px solid #fffdf6;
  border-radius: 2px;
  background: repeating-linear-gradient(#fffdf6 0 4px, #d5cdbb 4px 5px);
  box-shadow: 0 1px 4px #0007;
  color: #25304a;
  font: bold 1.4rem / 1 var(--font-heading);
  rotate: -5deg;
  pointer-events: none;
  transition: translate 0.15s, rotate 0.15s;
  animation: fly-in 0.9s ease-in-out;
}

.stand:enabled:hover .sheet { rotate: 4deg }
.stand[aria-pressed="true"] .sheet { translate: 0 -18px; rotate: 9deg; box-shadow: 0 0 0 3px var(--gold), 0 8px 10px #0006 }
.sheet.pegged { rotate: 0deg; border-color: var(--part) }
.dragging [aria-pressed="true"] .sheet { opacity: 0.25 }
.carried { position: fixed; z-index: 5; height: 50px; translate: -50% -60%; rotate: 9deg; animation: none }

/* The clothes peg. */
.sheet.pegged::before {
  content: "";
  position: absolute;
  top: -13px;
  width: 7px;
  height: 19px;
  border-radius: 2px;
  background: linear-gradient(90deg, #e0b477 40%, #7c5425 0 60%, #e0b477 0);
  box-shadow: 0 1px 2px #0008;
}

.confetti i {
  position: absolute;
  top: -14px;
  width: 7px;
  height: 11px;
  background: var(--part);
  pointer-events: none;
  animation: fall 3s linear infinite;
}

@keyframes fall { to { transform: translate(30px, 320px) rotate3d(1, 1, 0.5, 720deg) } }

@keyframes fly-in {
  from { transform: translateX(calc(var(--from) * var(--seat-width))) }
  50% { transform: translate(calc(var(--from) * var(--seat-width) / 2), -60px) rotate(170deg) }
  to { transform: rotate(360deg) }
}

@container (max-width: 1100px) {
  .plate {
    padding: 1px min(6px, var(--seat-width) / 2 - 2.9em);
    border-radius: 6px;
    font-size: min(0.72rem, var(--seat-width) / 6);
    line-height: 1.15;
  }

  .plate b { display: block }
}

/* On a small screen, a large band sits in two rows. */
@container (max-width: 760px) {
  .seats:has(.seat:nth-child(5)) { --across: calc(var(--seats) / 2); --figure-width: min(84px, var(--seat-width) * 0.9) }
  .stand { --sheet-height: 32px; left: max(0px, 50% - 46px); width: 32px; height: 48px }
  .sheet { font-size: 1.05rem }
}

/* A theme's highlight may be see-through, and the park is behind it. */
@media (forced-colors: active) {
  .musician[aria-pressed="true"] .plate { background: linear-gradient(Highlight 0 0) CanvasText; color: HighlightText }
}
