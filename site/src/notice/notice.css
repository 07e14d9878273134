.notice {
  overflow: hidden;
  border: 1px solid var(--border);
  border-radius: 6px;
  background: var(--paper);
  box-shadow: var(--lift);
  overflow-wrap: anywhere;
}

/* Hazard tape runs along the top. */
.notice::before {
  content: "";
  display: block;
  height: 10px;
  background: repeating-linear-gradient(-45deg, #f5b800 0 12px, #26211c 12px 24px);
}

header { display: block; margin: 0; padding: 1rem 1.25rem 0; }
header p { margin: 0; color: var(--muted-foreground); }
header .kicker { color: var(--covered); }
h2 { margin: 0.15rem 0; font: 700 1.45rem/1.2 var(--font-serif); }
h3 { margin: 0 0 0.25rem; font: 700 1.05rem var(--font-serif); }
h4 { margin: 0; font-size: 0.85rem; font-weight: 700; }
code { padding: 0; border-radius: 0; background: none; font: 700 1em var(--font-code); }
dl { display: block; margin: 0; }

.anatomy { display: flex; flex-wrap: wrap; gap: 0.6rem; margin: 0; padding: 0.9rem 1.25rem; list-style: none; }
.anatomy li { display: grid; margin: 0; text-align: center; }
.anatomy code { padding: 0 0.4rem; border-bottom: 2px solid; font-size: 1.1rem; letter-spacing: 0.06em; }
.anatomy span { font-size: 0.8rem; color: var(--muted-foreground); }

.batch { margin: 0 1.25rem; padding: 0.7rem 0; border-top: 1px solid var(--border); }
.exception { margin-top: 0.4rem; padding: 0.2rem 0 0 0.7rem; border-left: 3px solid #f5b800; }

.term { display: grid; grid-template-columns: 4.5rem 1fr auto; align-items: baseline; gap: 0.5rem; padding: 0.12rem 0; }
dt { color: var(--muted-foreground); font-weight: 400; }
dd { display: flex; flex-wrap: wrap; gap: 0 1rem; margin: 0; }

.fit { display: flex; align-items: center; align-self: center; gap: 0.2rem; padding: 0 0.45rem; border-radius: 1rem; font-size: 0.75rem; font-weight: 700; white-space: nowrap; }
.fit-within { background: var(--foreground); color: var(--paper); }
.fit-outside { background: var(--muted); color: var(--muted-foreground); }
.fit-unknown { background: var(--ask-for-more); color: var(--paper); }

.small-print { margin: 0 1.25rem 0.8rem; font-size: 0.8rem; color: var(--muted-foreground); }

footer { padding: 0.8rem 1.25rem; border-top: 1px dashed var(--border); background: var(--muted); font-size: 0.82rem; }
footer h3 { font: 700 0.82rem var(--font-sans); }
footer .term { padding: 0; }
