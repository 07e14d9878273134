.debrief { gap: 0.7rem; border-color: var(--tone); }
.outcome { display: flex; align-items: center; gap: 0.5rem; color: var(--tone); font-size: clamp(1.05rem, 3vw, 1.35rem); }
.outcome button { flex: none; font-size: 1rem; }
h2 { flex: 1; margin: 0; color: inherit; font-size: inherit; }

@media (prefers-reduced-motion: no-preference) {
  .debrief { animation: rise 180ms ease-out; }
}

@keyframes rise { from { opacity: 0; translate: 0 0.4rem; } }
