@import "stet/look";
@import "./styles/essay.css";
@import "./styles/opening.css";
@import "./styles/map.css";
@import "./styles/bench.css";
@import "./styles/worksheet.css";
@import "./styles/club_controls.css";

@palette { color: #7a5c2e; gray: warm; buttons: ink }

:root {
  --font-serif: "Iowan Old Style", Charter, "Bitstream Charter", Georgia, "Liberation Serif", serif;
  --font-heading: var(--font-serif);
  --paper: light-dark(#f7f2e7, #191714);
  --sheet: light-dark(#fffdf7, #23201c);
  --ink: light-dark(#26211a, #efe8da);
  --faint-ink: light-dark(#6a6152, #b0a796);
  --rule: light-dark(#dcd3c0, #3e3931);
  --background: light-dark(#fffdf7, #23201c);
  --secondary: light-dark(#efe8d7, #302b25);
}

/* Whatever belongs to a candidate has their name as a class. It's filled with --hue, and lettered
   in --on-hue. Their name in a sentence is in --hue-text, which is dark enough to read. */
.ada, .ben, .cleo, .dev, .esme { --hue-text: var(--hue); --on-hue: var(--sheet) }
.ada { --hue: light-dark(#c23b22, #ff8a70) }
.ben { --hue: light-dark(#1c66b5, #74b4ff) }
.cleo { --hue: light-dark(#eaa514, #ecc04f); --hue-text: light-dark(#946200, #ecc04f); --on-hue: #26211a }
.dev { --hue: light-dark(#0c7b62, #4fd1ad) }
.esme { --hue: light-dark(#9440ab, #dc9af0) }

.name { color: var(--hue-text); font-weight: 700 }

.tag {
  padding: 0.15em 0.5em;
  border-radius: 4px;
  background: var(--ink);
  color: var(--paper);
  font: 700 0.7rem var(--font-sans);
  letter-spacing: 0.06em;
  text-transform: uppercase;
  vertical-align: 0.12em;
  white-space: nowrap;
}

html, body {
  background: var(--paper);
  color: var(--ink);
  /* The prose changes length during a drag, and the page mustn't scroll to follow it. */
  overflow-anchor: none;
}

:where(h1, h2, h3, h4, p) { margin: 0 }

main {
  max-width: 76rem;
  margin-inline: auto;
  padding: 0 clamp(1.25rem, 4vw, 2.5rem) 5rem;
}

/* A notice can hold a link, which is long and has no spaces. It scrolls if the window is too short
   for it, and older notices give way at the top. */
.toasts:popover-open { display: flex; flex-direction: column; justify-content: flex-end }
.toast > span { max-height: calc(100dvh - 4rem); overflow-y: auto; overflow-wrap: anywhere }
