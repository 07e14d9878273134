@import "stet/look";

@palette { color: #c2410c; gray: warm; buttons: ink }

:root {
  --font-size: 15px;
  --font-serif: "Iowan Old Style", Charter, Georgia, serif;
  --font-code: ui-monospace, "SF Mono", Consolas, "DejaVu Sans Mono", monospace;
  --font-heading: var(--font-serif);

  --desk: light-dark(#f5f0e8, #171412);
  --paper: light-dark(#fffefb, #231f1c);
  --lift: 0 1px 2px #0000000f, 0 10px 28px -14px #3b2a1440;

  /* The verdicts stay clear of green and red, which mean a right answer and a wrong one. */
  --covered: light-dark(#b8480a, #fda45c);
  --not-covered: light-dark(#1660a8, #7dbcf5);
  --ask-for-more: light-dark(#7040b8, #c4a5f7);
  --right: light-dark(#1d7442, #6fd69a);
  --wrong: light-dark(#be1e34, #ff8f9a);
}

body { background: var(--desk); }

/* Each of these gives an element a tone, and a wash of it for a background. */
.tone-covered { --tone: var(--covered); }
.tone-not_covered { --tone: var(--not-covered); }
.tone-ask_for_more { --tone: var(--ask-for-more); }
.tone-right { --tone: var(--right); }
.tone-wrong { --tone: var(--wrong); }
[class*="tone-"] { --wash: color-mix(in srgb, var(--tone) 11%, var(--paper)); }

.kicker {
  display: flex;
  align-items: center;
  gap: 0.4rem;
  margin: 0;
  font: 700 0.75rem var(--font-sans);
  letter-spacing: 0.09em;
  text-transform: uppercase;
  color: var(--muted-foreground);
}

.panel {
  display: grid;
  grid-template-columns: minmax(0, 1fr);
  align-content: start;
  gap: 1rem;
  padding: clamp(0.9rem, 2.5vw, 1.4rem);
  border: 1px solid var(--border);
  border-radius: 14px;
  background: var(--paper);
  box-shadow: var(--lift);
}

.panel tr:not(:hover) { --row-background: var(--paper); }
.panel thead th { background: var(--paper); }
.panel > * { margin-block: 0; }

.beside-notice { display: grid; grid-template-columns: minmax(0, 1fr); align-items: start; gap: 1.5rem; }
.notice-pane { display: grid; grid-template-columns: minmax(0, 1fr); grid-auto-rows: max-content; gap: 1rem; }

@media screen and (min-width: 900px) {
  .beside-notice { grid-template-columns: minmax(0, 3fr) minmax(0, 2fr); }

  /* A long notice scrolls by itself, so that the call or the form stays in sight. */
  .notice-pane { position: sticky; top: 4.5rem; max-height: calc(100dvh - 6rem); overflow-y: auto; }
}
