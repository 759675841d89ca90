.opening { display: grid; grid-template-columns: minmax(0, 1fr); gap: 1.2rem 3rem; padding-block: clamp(1.5rem, 8vh, 5rem) 3rem }
.opening hgroup { display: grid; gap: 1rem }
.opening h1 { font-size: clamp(2.4rem, 5.2vw, 4.2rem); line-height: 1 }
.opening h1 em { display: block; font-weight: 400 }
.opening .standfirst { color: var(--ink); font: clamp(1.1rem, 1.8vw, 1.35rem) / 1.45 var(--font-serif) }

.opening details p { margin-top: 0.6rem }
.opening .check { justify-self: start }

/* The tabs stay where they are, however long a method's worksheet is. */
.opening .worksheet { margin-top: 1.2rem }

@media (width < 30rem) {
  .opening [role="tablist"] { flex-wrap: wrap; justify-content: space-between; gap: 0 0.3rem }
  .opening [role="tab"] { font-size: min(0.875rem, 3.7vw) }
}

@media (width >= 56rem) {
  .opening { grid-template: auto 1fr / minmax(0, 6fr) minmax(0, 7fr); row-gap: 2rem }
  .opening hgroup { padding-top: 1rem }
  .opening .opinion-map { grid-area: 1 / 2 / 3 }
}

.outcomes {
  display: grid;
  grid-template-columns: repeat(5, minmax(0, 1fr));
  gap: min(0.4rem, 0.8vw);
  container-type: inline-size;
  width: 100%;
}

/* "Head-to-head" and "17 approvals" need more than a fifth of the narrowest phones. */
@media (width < 22.5rem) {
  .outcomes, .outcomes[role="tablist"] { grid-template-columns: repeat(3, minmax(0, 5fr)) repeat(2, minmax(0, 6fr)); width: auto; margin-inline: -0.75rem }
}

.outcomes > a { text-decoration: none }

.outcome {
  position: relative;
  display: grid;
  align-content: start;
  width: 100%;
  padding-block: 0.6rem;
  border-radius: 8px;
  background: var(--hue);
  color: var(--on-hue);
  font: 400 clamp(0.62rem, 2.4cqw, 0.875rem) / 1.4 var(--font-sans);
  text-align: center;
  transition: background-color 0.2s;
}

/* A tile never wraps, since a taller row would push the map below it in the middle of a drag. */
.outcome > * { overflow: hidden; text-overflow: ellipsis; white-space: nowrap }
.outcome b { font: 700 clamp(1.25rem, 5.5cqw, 1.7rem) / 1.25 var(--font-serif) }
.outcome .tag { position: absolute; top: 100%; left: 50%; translate: -50% -45%; font-size: 0.62rem }

/* "6 match points" needs two lines on a phone, so the last map's tiles always keep room for two. */
@container (width < 24rem) {
  [role="tab"] .amount { height: 2lh; line-height: 1.15; white-space: normal }
}

.spread { margin-bottom: 0.7rem; font: italic 1.5rem var(--font-serif); text-align: center }

.outcomes[role="tablist"] { margin-bottom: 1.2rem; padding: 0; border: 0; box-shadow: none; overflow: visible }
.outcomes [role="tab"] { height: auto; margin: 0; padding: 0; border: 0; border-radius: 8px; box-shadow: none }

.outcomes [aria-selected="false"] .outcome {
  background: color-mix(in srgb, var(--hue) 13%, var(--sheet));
  color: var(--ink);
}

.outcomes [aria-selected="false"] b { color: var(--hue-text) }
.outcomes > :hover .outcome { box-shadow: 0 0 0 2px var(--hue) }
