.headset { display: grid; gap: 0.45rem; }
h1 { margin: 0; font-size: 1.5rem; overflow-wrap: anywhere; }
.notes { font-size: 0.88rem; color: var(--muted-foreground); }
.focus { display: flex; align-items: center; gap: 0.3rem; color: var(--foreground); font-weight: 600; }

.ready {
  padding: 0.9rem 1.2rem;
  border: 2px solid var(--right);
  border-radius: 14px;
  background: color-mix(in srgb, var(--right) 10%, var(--paper));
}

.ready .next-step { color: var(--right); font: 700 1.7rem var(--font-serif); }

@media (prefers-reduced-motion: no-preference) {
  .ready .next-step { animation: stamp 450ms cubic-bezier(0.2, 1.4, 0.5, 1); }
}

@keyframes stamp { from { opacity: 0; scale: 1.8; rotate: -6deg; } }
