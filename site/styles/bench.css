.bench { display: flex; flex-direction: column; gap: 0.6rem 3rem; min-height: var(--held-height) }

@media (width >= 56rem) {
  .bench { display: grid; grid-template-columns: minmax(0, 4fr) minmax(0, 3fr) }
  .map-column { height: var(--held-height) }
  .pinned { --held-height: auto; position: sticky; top: var(--room-above-pinned-map); height: var(--held-height) }
}

/* On a narrow screen the count comes straight after the map, and scrolls under it. */
@media (width < 56rem) {
  .map-column, .pinned { display: contents }
  .tools { order: 1 }
}

@media (width < 56rem) and (height >= 40rem) {
  .pinned .opinion-map {
    position: sticky;
    top: 0;
    z-index: 3;
    width: auto;
    margin: -0.5rem -1rem 0;
    padding: 0.5rem 1rem 0.3rem;
    border-bottom: 1px solid var(--rule);
    background: var(--paper);
  }

  .bench {
    --widest-map: 56svh;
    /* Up to that, the map is as wide as the page inside its margins. It's 0.8 times as high. */
    --map-height: calc(min(100vw - 2.5rem, var(--widest-map)) * 0.8);
    --pinned-height: calc(var(--map-height) + var(--room-above-caption) + var(--narrow-caption-height) + var(--narrow-rim-height));
  }

  .bench .sheet { max-width: var(--widest-map) }

  /* What's scrolled into view has to clear the map and its caption. */
  .bench :is(.findings, .club-controls, .tools) :not(dialog *) { scroll-margin-top: var(--pinned-height) }
}

.findings { display: grid; grid-template-columns: minmax(0, 1fr); gap: 1rem; align-content: start }
.findings > header { display: flex; flex-wrap: wrap; align-items: center; justify-content: space-between; gap: 0.2rem 1rem }
.findings > header > p { width: 100% }
.findings h3 { font: 700 clamp(1.45rem, 3vw, 2rem) / 1.15 var(--font-serif) }
.findings p { font: 1.08rem / 1.45 var(--font-serif) }
.findings .feedback { margin-bottom: 0.2rem; font-style: italic }

.bars { display: grid; grid-template-columns: 3rem 1fr auto; gap: 0.45rem 0.6rem; margin: 0; padding: 0 }
.bars li { display: grid; grid-column: 1 / -1; grid-template-columns: subgrid; align-items: center; margin: 0 }
.bars .track { height: 1.1rem; border-radius: 3px; background: color-mix(in srgb, var(--rule) 55%, transparent) }
.bars .fill { display: block; height: 100%; border-radius: 3px; background: var(--hue) }
.bars .total { min-width: 4rem; font-variant-numeric: tabular-nums; text-align: right }

.splits { display: grid; gap: 0.2rem; margin-inline: -0.6rem }
.splits.matches { grid-template-columns: repeat(auto-fill, minmax(9.3rem, 1fr)) }
.splits button { display: grid; grid-template-columns: 1fr; gap: 0.25rem; padding: 0.4rem 0.6rem 0.6rem; border-radius: 7px }
.splits button:hover { background: var(--sheet) }
.splits [aria-pressed="true"] { background: var(--sheet); box-shadow: inset 0 0 0 1.5px var(--faint-ink) }
.splits small { grid-column: 1 / -1; padding: 0.2rem 0.6rem 0; color: var(--faint-ink) }

.figures { display: flex; flex-wrap: wrap; justify-content: space-between; gap: 0 0.7rem; font-size: 0.875rem }
.figures .round { margin-right: auto; color: var(--faint-ink) }
.figures .behind { font-weight: 400 }

.drawn { position: relative }
.drawn .name { font-style: italic; font-weight: 400 }
.drawn .tag { position: absolute; bottom: 0.45rem; left: 50%; translate: -50%; font-size: 0.62rem }

.shares { position: relative; display: flex; height: 0.6rem }
.shares span { background: var(--hue) }
.shares::after { content: ""; position: absolute; inset: -3px calc(50% - 1px); background: var(--ink) }

@media (prefers-reduced-motion: no-preference) {
  .bars .fill { transition: width 0.2s }
  .shares span { transition: flex-grow 0.2s }
}

.reach { grid-template-columns: 8rem 1fr; align-items: center }

.finding { display: grid; gap: 0.5rem; padding-top: 0.9rem; border-top: 1px solid var(--rule); outline: none }
.finding .link { font: 0.875rem var(--font-sans) }

.controls { display: flex; flex-wrap: wrap; align-items: center; justify-content: space-between; gap: 0.3rem }

.chips { display: flex; flex-wrap: wrap; align-items: center; gap: 0.3rem 0.8rem; font-size: 0.875rem }
.chips > span { color: var(--faint-ink) }

.chips label {
  display: flex;
  align-items: center;
  gap: 0.3rem;
  min-height: 2rem;
  color: var(--hue-text);
  font-weight: 700;
}

.chips input { margin: 0 }
.standing input:checked { border-color: var(--hue); background-color: var(--hue) }

@media (width < 40rem) {
  .controls { align-items: end; margin-block: 0.6rem }
  .chips > span { width: 100% }
  .standing { flex: 1 }
}

.scouting { column-gap: 0.35rem }
.scouting [aria-pressed="true"] { background: var(--hue); color: var(--on-hue) }

.shading-key { margin-top: 0.5rem; font-size: 0.8rem }
.shading-key ul { display: flex; flex-wrap: wrap; gap: 0.2rem 1rem; margin: 0.2rem 0; padding: 0 }
.shading-key li { display: flex; align-items: center; gap: 0.4rem; margin: 0 }
.shading-key svg { flex: none; width: 1.1rem; height: 1.1rem; background: var(--sheet); box-shadow: 0 0 0 1px var(--rule) }
.shading-key small { display: block; color: var(--faint-ink); font-size: inherit }

.share { margin-top: 0.7rem }
