/* The whole map has to fit in the window, or a drag couldn't cross it. */
.opinion-map { max-width: max(20rem, (100svh - 13rem) * 1.25); margin: 0 auto }

.sheet {
  position: relative;
  container-type: inline-size;
  user-select: none;
  -webkit-user-select: none;
}

.sheet > svg {
  display: block;
  width: 100%;
  border-radius: 10px;
  background: var(--sheet);
  box-shadow: 0 0 0 1px var(--rule), 0 14px 30px -20px #3a2a0a66;
}

.grid line { stroke: var(--ink); stroke-opacity: 0.09; stroke-width: 0.14 }

.sheet text { text-anchor: middle; dominant-baseline: central; font-weight: 700 }

.grid text {
  fill: var(--faint-ink);
  font-size: 1.9px;
  letter-spacing: 0.3px;
  text-transform: uppercase;
}

@container (width < 28rem) {
  .grid text { font-size: 2.7px }
}

.token {
  --size: max(7cqw, 2.1rem);
  position: absolute;
  display: grid;
  place-content: center;
  width: var(--size);
  height: var(--size);
  min-height: 0;
  padding: 0;
  translate: -50% -50%;
  border-radius: 50%;
  background: var(--hue);
  color: var(--sheet);
  box-shadow: 0 0 0 2.5px var(--sheet), 0 4px 9px 2px #0005;
  font-size: calc(var(--size) * 0.3);
  font-weight: 700;
  cursor: grab;
  touch-action: none;
}

.token:focus-visible { outline: 2px solid var(--ink); outline-offset: 4px }

.token.held {
  z-index: 2;
  cursor: grabbing;
  box-shadow: 0 0 0 2.5px var(--sheet), 0 10px 18px 4px #0005;
}
