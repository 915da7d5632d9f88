main {
  display: grid;
  grid-template-columns: minmax(0, 1fr);
  gap: 0.55rem;
  max-width: 1320px;
  margin: 0 auto;
  padding: 0.5rem clamp(0.5rem, 2vw, 1.25rem) 1rem;
}

.workspace {
  display: grid;
  grid-template: "score desk tracer" auto "score desk notebook" 1fr / 236px minmax(0, 1fr) 290px;
  gap: 0.55rem;
}

@media (max-width: 1020px) {
  .workspace { grid-template: "desk desk" "score tracer" "score notebook" 1fr / 1fr 1fr }
}

/* On a phone, the tracing paper comes straight after the picture. */
@media (max-width: 640px) {
  .workspace { grid-template: "score" "desk" "tracer" "notebook" / minmax(0, 1fr) }
}
