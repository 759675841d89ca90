.chapter { margin-top: clamp(3rem, 8vw, 5.5rem); padding-top: 2.5rem; border-top: 1px solid var(--rule) }

.essay { max-width: 41rem; margin-inline: auto; font: 1.22rem / 1.55 var(--font-serif) }
.essay > * + * { margin-top: 1.1rem }
.essay h2 { margin-top: 0.4rem; font-size: clamp(1.9rem, 4.5vw, 2.7rem); line-height: 1.1 }

.essay blockquote { margin: 1.5rem 0; padding-left: 1.2rem; border-left: 3px solid var(--ink); color: var(--ink) }
.essay blockquote p { font-size: 1.12em; font-style: italic; line-height: 1.35 }
.essay blockquote footer { margin-top: 0.4rem; color: var(--faint-ink); font: 0.875rem var(--font-sans) }
.essay dfn { font-style: normal; font-weight: 700 }

.kicker, .findings h4 {
  color: var(--faint-ink);
  font: 700 0.78rem / 1.4 var(--font-sans);
  letter-spacing: 0.11em;
  text-transform: uppercase;
}

.exhibit { margin-top: 2.5rem; outline: none }

.question { display: grid; gap: 0.8rem; align-self: center; justify-items: start; padding-bottom: 3rem }
.question h3 { font: 700 2.2rem / 1 var(--font-serif) }
.question h3 + p { font: 1.15rem / 1.45 var(--font-serif) }

.choices { display: flex; flex-wrap: wrap; gap: 0.6rem; margin-block: 0.4rem }

.choice {
  height: auto;
  padding: 0.7rem clamp(1rem, 2vw, 1.5rem);
  border: 0;
  border-radius: 2rem;
  background: var(--hue);
  color: var(--on-hue);
  font-size: 1.05rem;
  font-weight: 700;
}

.choice:hover { box-shadow: 0 0 0 2px var(--paper), 0 0 0 4px var(--hue) }

.puzzle {
  display: flex;
  gap: 0.7rem;
  margin-top: 0.6rem;
  padding: 0.75rem 1rem;
  border: 1.5px dashed color-mix(in srgb, var(--faint-ink) 60%, transparent);
  border-radius: 10px;
  outline: none;
  font: 1.08rem / 1.4 var(--font-serif);
}

.puzzle > svg { flex: none; margin-top: 0.15em }
.puzzle .link { font: 0.875rem var(--font-sans) }
.puzzle.solved { border: 1.5px solid var(--ink); background: light-dark(#fff3c4, #3a321a) }
