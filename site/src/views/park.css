svg {
  position: absolute;
  inset: 0;
  width: 100%;
  height: 100%;
  background: linear-gradient(light-dark(#a9d8ee, #2c3566), light-dark(#f2f3dc, #a5707a) 75%);
}

.sun { fill: light-dark(#ffe9a0, #f6efd8) }
.cloud { stroke: light-dark(white, #77729b); stroke-width: 18; stroke-linecap: round; opacity: 0.85 }
.far-hill { fill: light-dark(#c3ddae, #4c6470) }
.near-hill { fill: light-dark(#a9cf92, #46665f) }
.tree { fill: light-dark(#84b882, #34544f) }
.trunk { fill: light-dark(#9c8266, #3a3336) }
.leaf { fill: #d9a441; animation: blow 10s linear infinite }
.windy .tree { animation: sway 2.4s ease-in-out infinite alternate }

@keyframes sway { to { transform: skewX(-5deg) } }

@keyframes blow {
  30% { translate: 380px 18px }
  60% { translate: 760px -16px }
  to { translate: 1260px 10px }
}
