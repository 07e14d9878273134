.trial { gap: 0.4rem; padding-block: 0.9rem; }
input { font: 700 1.1rem var(--font-code); text-transform: uppercase; }
input::placeholder { font-weight: 400; }
output { color: var(--tone); font: 700 1.3rem var(--font-serif); }
