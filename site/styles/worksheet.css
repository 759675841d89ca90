.worksheet { width: 54rem; max-width: calc(100vw - 1rem); background: var(--sheet) }

/* A long title wraps, and Close stays at the top right. */
.worksheet > header { display: flex; flex-wrap: nowrap; align-items: center; justify-content: space-between; gap: 0.2rem 1rem }
.worksheet > header > button { flex: none; align-self: start }

.worksheet > * + *, .worksheet [role="tabpanel"] > * + *, .match-points > * + * { margin-top: 0.8rem }
.worksheet h3 { font: 700 1.4rem var(--font-serif) }
.worksheet .ballot { white-space: nowrap }
.worksheet .ballot small { display: block; color: var(--faint-ink); white-space: normal }
.worksheet tr:has(small:empty) td { border-top: 2px solid var(--ink); font-weight: 700 }
.worksheet :is(.factors, .product) { white-space: nowrap }

/* Five sums don't fit side by side, so each has a ruled column, with its product on a second line. */
@media (width < 56rem) {
  .worksheet .factors { display: block; color: var(--faint-ink); word-spacing: -0.15em }
  .worksheet .product { display: block; font-weight: 700; word-spacing: -0.15em }
  .worksheet table:has(.product) :is(th, td):nth-child(n + 3) { width: 11.3%; border-left: 1px solid var(--rule) }
}

@media (width < 40rem) {
  .worksheet { padding-inline: 0.9rem }
  .worksheet :is(th, td) { min-width: 0; padding-inline: 0.25rem; font-size: 0.75rem; white-space: normal }
  .worksheet .ballot { white-space: normal }
  .worksheet .ballot small { display: none }
}

@media (width < 22.5rem) {
  .worksheet { padding-inline: 0.625rem }
  .worksheet :is(th, td) { padding-inline: 0.15rem }
}
