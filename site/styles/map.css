/* What shares the window's height with a map. The map's size, and how far the page scrolls to clear
   it, are worked out from these. */
:root {
  /* A candidate on the bottom edge hangs this far below it, with their tag. */
  --room-above-caption: 1.8rem;
  --room-above-pinned-map: 1.5rem;

  /* The rest are allowances, which set nothing's height. Measure again if what they cover grows. */

  /* Three lines, and the little more that a large map's tokens hang down. */
  --wide-caption-height: 3.8rem;
  /* Six lines, on a phone. */
  --narrow-caption-height: 6.1rem;
  /* The padding and the rule round a phone's pinned map, and a little to spare. */
  --narrow-rim-height: 1.2rem;
  /* A chapter's two rows of controls, and its puzzle. */
  --tools-height: 7.3rem;
  /* The last map's three rows for the club, with the switch on. */
  --club-controls-height: 7.25rem;

  --height-around-map: calc(var(--room-above-pinned-map) + var(--room-above-caption) + var(--wide-caption-height) + var(--tools-height));
}

/* The font is the caption's. It's set here so that a container query can measure a line in ems. */
.opinion-map { width: 100%; margin: 0; container-type: inline-size; font-size: clamp(0.75rem, 3vw, 0.875rem) }

.sheet {
  position: relative;
  /* The whole map has to fit in the window, or a drag couldn't cross it. It's 1.25 times as wide
     as it's high. */
  max-width: max(20rem, (100svh - var(--height-around-map)) * 1.25);
  margin-inline: auto;
  container-type: inline-size;
  user-select: none;
  -webkit-user-select: none;
}

.sheet > svg {
  display: block;
  width: 100%;
  overflow: visible;
  border-radius: 2cqw;
  background: var(--sheet);
  box-shadow: 0 0 0 1px var(--rule), 0 14px 30px -20px #3a2a0a66;
}

/* Only the shading stops at the map's edge, so that a member who stands there shows whole. */
.terrain { clip-path: inset(0 round 2px) view-box }

.grid line { stroke: var(--ink); stroke-opacity: 0.09; stroke-width: 0.14 }

.sheet text { text-anchor: middle; dominant-baseline: central; font-weight: 700 }

.grid text {
  fill: var(--faint-ink);
  font-size: 1.9px;
  letter-spacing: 0.3px;
  text-transform: uppercase;
}

@container (width < 28rem) {
  .grid text { font-size: 2.7px }
}

.token {
  --size: max(7cqw, 2.1rem);
  position: absolute;
  display: grid;
  place-content: center;
  width: var(--size);
  height: var(--size);
  min-height: 0;
  padding: 0;
  translate: -50% -50%;
  border-radius: 50%;
  background: var(--hue);
  color: var(--on-hue);
  box-shadow: 0 0 0 2.5px var(--sheet), 0 4px 9px 2px #0005;
  font-size: calc(var(--size) * 0.3);
  font-weight: 700;
  cursor: grab;
  touch-action: none;
}

.token:focus-visible { outline: 2px solid var(--ink); outline-offset: 4px }

.still .token { cursor: pointer; touch-action: auto }

.token.sitting-out {
  background: var(--sheet);
  color: var(--hue-text);
  box-shadow: 0 0 0 2px var(--hue), 0 3px 7px 2px #0003;
}

.crown { position: absolute; inset: -50% 20% auto; color: light-dark(#26211a, #ffd95e); pointer-events: none }
.crown svg { display: block; width: 100%; height: auto; fill: #ffd95e; stroke-width: 1.5 }

.token .tag { position: absolute; top: 92%; left: 50%; translate: -50%; font-size: max(0.5rem, 1.5cqw); pointer-events: none }

/* A tag is wider than its token, so at the map's side it would leave a phone's screen. */
.token .tag.at-left { left: 0; translate: 0 }
.token .tag.at-right { left: 100%; translate: -100% }

.arrow { fill: var(--hue); stroke: var(--sheet); stroke-width: 0.15; pointer-events: none }

.token.held {
  z-index: 2;
  cursor: grabbing;
  box-shadow: 0 0 0 2.5px var(--sheet), 0 10px 18px 4px #0005;
}

.territory { fill: var(--hue); fill-opacity: 0.13; stroke: var(--sheet); stroke-width: 0.5 }

.ring { fill: var(--hue); fill-opacity: 0.09; stroke: var(--hue); stroke-width: 0.22 }

.sightline { stroke: var(--hue); stroke-width: 0.35; stroke-dasharray: 0.9 0.6 }

.member .touch-area { fill: transparent }
.member:hover .touch-area { stroke: var(--ink); stroke-width: 2.5 }
.member .blank { fill: light-dark(#cbc2b0, #5a5348) }
.member .at-home { fill: none; stroke: var(--ink); stroke-opacity: 0.35; stroke-width: 3 }
.member .whole { fill: var(--hue) }
.member .slice { fill: none; stroke: var(--hue); stroke-width: 18; rotate: -90deg }
.member text { fill: var(--on-hue); font-size: 20px }

.handle {
  position: absolute;
  width: 5.2cqw;
  min-width: 0;
  height: 5.2cqw;
  min-height: 0;
  padding: 0;
  translate: -50% -50%;
  border-radius: 50%;
  background: none;
  cursor: grab;
  touch-action: none;
}

.handle:hover { box-shadow: 0 0 0 1.5px var(--ink) }
.handle.selected { box-shadow: 0 0 0 2px var(--ink), 0 0 0 3.5px var(--sheet) }
.handle:focus-visible { outline: 2px solid var(--ink); outline-offset: 4px }

/* From the bottom: members at home, voters, candidates and the selected member. */
.editing { isolation: isolate }
.editing .voting { z-index: 1 }
.editing .token { z-index: 2 }
.editing .selected { z-index: 3 }

.headcount {
  position: absolute;
  z-index: 4;
  min-width: 1.4em;
  padding-inline: 0.3em;
  translate: calc(2cqw - 50%) calc(-100% - 1cqw);
  border-radius: 1em;
  background: var(--ink);
  color: var(--paper);
  font: 700 max(0.6rem, 1.9cqw) / 1.4 var(--font-sans);
  text-align: center;
  white-space: nowrap;
  pointer-events: none;
}

.headcount.below { translate: calc(2cqw - 50%) 1cqw }

.member-cursor { position: absolute; width: 5.2cqw; height: 5.2cqw; translate: -50% -50%; border-radius: 50%; pointer-events: none }
.member-cursor:focus-within { outline: 2px solid var(--ink) }
.member-cursor input { display: block; width: 100%; min-width: 0; height: 100%; margin: 0; opacity: 0 }

/* The caption keeps room for the longest ballot, so that nothing jumps as one comes and goes. */
.opinion-map figcaption {
  min-height: 2lh;
  /* Tokens grow with a large map, and so does the room for them. */
  margin-top: max(var(--room-above-caption), 5.4cqw);
  color: var(--faint-ink);
  font-size: inherit;
  line-height: 1.35;
  text-align: center;
}

@container (width < 37rem) {
  .opinion-map figcaption { min-height: 3lh }
}

/* With who would win if the member stayed home, the longest is some 122em of text. */
.opinion-map .with-answer { min-height: 3lh }
@container (width < 44em) { .opinion-map .with-answer { min-height: 4lh } }
@container (width < 34em) { .opinion-map .with-answer { min-height: 5lh } }
@container (width < 28em) { .opinion-map .with-answer { min-height: 6lh } }

@media (prefers-reduced-motion: no-preference) {
  .token:not(.held) { transition: left 0.25s, top 0.25s }
}

/* Cleo's yellow is too light to give two shades, so the darker color of her name is mixed in. */
.shade { fill: color-mix(in srgb, var(--hue), var(--hue-text)); shape-rendering: crispEdges }
.shade.full { fill-opacity: 0.74 }
.shade.pale { fill-opacity: 0.33 }

/* A rim keeps the dots and the labels clear of the shading. */
.sheet:has(.winning-ground) .grid text { stroke: var(--sheet); stroke-width: 0.7; stroke-linejoin: round; paint-order: stroke }
.sheet:has(.winning-ground) .blank { stroke: var(--sheet); stroke-width: 6; paint-order: stroke }

.sheet:has(.winning-ground, .map-note) :is(.territory, .ring) { fill-opacity: 0 }
.map-note { fill: var(--ink); font-size: 2.8px }
