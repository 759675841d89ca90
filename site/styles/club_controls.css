.club-controls { display: grid; gap: 0.4rem; margin-bottom: 0.3rem; padding-bottom: 0.6rem; border-bottom: 1px solid var(--rule) }
.club-controls label { gap: 0.5rem }
.presets, .member-controls { column-gap: 0.35rem }
.member-controls select { width: 10.5rem; min-height: 0; height: 2rem; padding-block: 0 }

/* The map gives up the room that these controls take. In a narrow column the caption and the controls
   wrap, so at 900 by 700, for one, what's pinned is still taller than the window. */
@media (width >= 56rem) {
  .opinion-map:has(+ .club-controls) .sheet { max-width: max(20rem, (100svh - var(--height-around-map) - var(--club-controls-height)) * 1.25) }
}

@media (width < 40rem) {
  .club-controls button { padding-inline: 0.4rem; font-size: 0.75rem }
}

@media (hover: none) and (pointer: coarse) {
  .member-controls .by-keys { display: none }
}
