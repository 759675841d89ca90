.club-controls { display: grid; gap: 0.4rem; margin-bottom: 0.3rem; padding-bottom: 0.6rem; border-bottom: 1px solid var(--rule) }
.club-controls label { gap: 0.5rem }
.presets, .member-controls { column-gap: 0.35rem }
.member-controls select { width: 10.5rem; min-height: 0; height: 2rem; padding-block: 0 }

/* The map gives up some room, so that all that's pinned with it fits in the window. */
@media (width >= 56rem) {
  .opinion-map:has(+ .club-controls) .sheet { max-width: max(20rem, (100svh - 21.65rem) * 1.25) }
}

@media (width < 40rem) {
  .club-controls button { padding-inline: 0.4rem; font-size: 0.75rem }
}

@media (hover: none) and (pointer: coarse) {
  .member-controls .by-keys { display: none }
}
