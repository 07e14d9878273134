section { outline: none; scroll-margin-top: 5rem; }

.caller { display: grid; grid-template-columns: auto 1fr; gap: 0.8rem; min-height: 7.5rem; }
.face { width: 2.8rem; height: 2.8rem; font-size: 1rem; }

blockquote {
  margin: 0.3rem 0 0;
  padding: 0.6rem 0.9rem;
  border: 0;
  border-radius: 3px 14px 14px;
  background: var(--muted);
  color: inherit;
  font: 1.15rem/1.4 var(--font-serif);
}

.answers { display: grid; grid-template-columns: repeat(3, minmax(0, 1fr)); gap: 0.6rem; }

.answers button {
  height: auto;
  min-height: 3.3rem;
  padding: 0.3rem;
  border: 2px solid var(--tone);
  border-radius: 10px;
  background: var(--wash);
  color: var(--tone);
  font-size: clamp(0.95rem, 2.5vw, 1.1rem);
  font-weight: 700;
  white-space: normal;
}

.answers button:enabled:hover { background: color-mix(in srgb, var(--tone) 20%, var(--paper)); }
.answers button:disabled { opacity: 0.35; }
.answers button.expected { background: var(--tone); color: var(--paper); opacity: 1; }
.answers button.mistaken { border-style: dashed; text-decoration: line-through; opacity: 1; }

@media (max-width: 600px) {
  .caller { grid-template-columns: 1fr; }
  .face, .answers :global(svg) { display: none; }
  blockquote { font-size: 1.05rem; }
}

@media (prefers-reduced-motion: no-preference) {
  .ringing .face { animation: ring 125ms 4; }
  .ringing blockquote { animation: speak 500ms ease-out; }
}

@keyframes ring { 25% { rotate: -12deg; } 75% { rotate: 12deg; } }
@keyframes speak { from { opacity: 0; translate: -0.5rem 0; } }
