.record { width: min(37rem, 100vw); max-width: none; }
.stack { --gap: 0.6rem; }
h2, p { margin: 0; }
h3 { margin-top: 0.9rem; }
ul { margin: 0; padding: 0; list-style: none; }
li { display: flex; flex-wrap: wrap; align-items: center; margin: 0; padding: 0.4rem 0; border-top: 1px solid var(--border); }

.mistakes code { flex: 1; padding: 0; background: none; font: 700 1rem var(--font-code); white-space: nowrap; }
.mistakes span { flex-basis: 100%; font-size: 0.88rem; }
.cleared span { color: var(--wrong); font-weight: 700; }

.legend { display: flex; flex-wrap: wrap; gap: 0 1rem; color: var(--muted-foreground); }
.title { flex: 1 1 16rem; }
.check { display: inline-flex; align-items: center; gap: 0.35rem; font-size: 0.82rem; }
.edges .check { width: 6.8rem; }
