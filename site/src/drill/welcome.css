.welcome { gap: 1.4rem; padding: clamp(1.1rem, 4vw, 2.75rem); }
h1 { margin: -0.6rem 0 0; font-size: clamp(1.9rem, 4.5vw, 3rem); line-height: 1.08; text-wrap: balance; }
.pitch { margin: 0; font-size: 1.1rem; color: var(--muted-foreground); }

form { display: flex; flex-flow: row wrap; align-items: end; gap: 0.6rem; max-width: none; }
form label { flex: 1 1 12rem; }
form input, form button { min-height: 2.9rem; font-size: 1.05rem; }
form button { align-self: end; }

.returning button { height: auto; padding: 0.25rem 0.8rem 0.25rem 0.25rem; border-radius: 2rem; }
