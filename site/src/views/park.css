svg {
  position: absolute;
  inset: 0;
  width: 100%;
  height: 100%;
  background: linear-gradient(#a9d8ee, #f2f3dc 75%);
}

.sun { fill: #ffe9a0 }
.cloud { stroke: white; stroke-width: 18; stroke-linecap: round; opacity: 0.85 }
.far-hill { fill: #c3ddae }
.near-hill { fill: #a9cf92 }
.tree { fill: #84b882 }
.trunk { fill: #9c8266 }
.leaf { fill: #d9a441; animation: blow 10s linear infinite }
.windy .tree { animation: sway 2.4s ease-in-out infinite alternate }

/* In dark mode, it's an evening concert. */
@media (prefers-color-scheme: dark) {
  svg { background: linear-gradient(#434f8c, #b87f83 75%) }
  .sun { fill: #f6efd8 }
  .cloud { stroke: #8b84ab }
  .far-hill { fill: #5c7480 }
  .near-hill { fill: #56766f }
  .tree { fill: #34544f }
  .trunk { fill: #3a3336 }
}

@keyframes sway { to { transform: skewX(-5deg) } }

@keyframes blow {
  30% { translate: 380px 18px }
  60% { translate: 760px -16px }
  to { translate: 1260px 10px }
}
