.slip {
  display: grid;
  grid-template-columns: minmax(0, 1fr);
  place-items: center;
  width: min(100% - 4px, 124px);
  height: calc(var(--slip) - 4px);
  margin: 0 auto;
  padding: 0;
  border: 1px dashed #d9bf9c;
  border-radius: 3px;
  color: #fff4dc;
  cursor: pointer;
}

.slip:hover, .slip[aria-expanded="true"] { background: #4b301e }
.slip:focus-visible { outline: 2px solid #ffdf7e; outline-offset: 1px }
.slip:has(.writing) { border: 0 }

/* Names that are too tall wrap to a second column, which is cut off, and so uncover their count. */
.writing {
  position: relative;
  display: flex;
  flex-flow: column wrap;
  width: 100%;
  height: calc(var(--slip) - 4px);
  overflow: clip;
  border-radius: 3px;
  background: #fffdf6;
  color: #25304a;
  font-size: 0.7rem;
  line-height: 1.15;
  text-align: center;
  white-space: normal;
  overflow-wrap: anywhere;
}

.writing::before { content: ""; width: 100%; height: 1px }
.count, .names { display: grid; place-items: center }
.count { position: absolute; inset: 0 }
.names { position: relative; flex: 1 0 auto; width: 100%; background: inherit }
