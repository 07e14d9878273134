form { display: grid; grid-template-columns: minmax(0, 1fr); gap: 1rem; max-width: none; }
section { margin: 0; }
h2 { font: 700 1.3rem var(--font-serif); }

.save-bar {
  padding: 0.6rem 0.6rem 0.6rem 1.1rem;
  border: 1px solid var(--border);
  border-radius: 14px;
  background: var(--paper);
}

.save-bar.changed { position: sticky; bottom: 4.5rem; z-index: 1; border-color: var(--foreground); box-shadow: var(--lift); }

.problems { border-left: 5px solid #f5b800; }
.problems ul { padding-left: 1.2rem; }

@media screen and (min-width: 900px) {
  .save-bar.changed { bottom: 1rem; }
}
