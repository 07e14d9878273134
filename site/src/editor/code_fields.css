.segment {
  display: grid;
  grid-template-columns: 9.5rem minmax(0, 1fr) auto;
  align-items: start;
  gap: 0.6rem;
  padding-bottom: 1rem;
  border-bottom: 1px solid var(--border);
}

.segment > button { margin-top: 1.6rem; }
.values { display: flex; flex-wrap: wrap; gap: 0.6rem; }
.values label { flex: 1 1 8rem; min-width: 0; }
.values .whole-row { flex-basis: 100%; }
textarea { font-family: var(--font-code); }

.arrangement { display: flex; flex-wrap: wrap; align-items: start; justify-content: space-between; gap: 1rem; }
.arrangement p { margin: 0 0 0.35rem; font-size: 0.92rem; }

@media (max-width: 600px) {
  .segment { grid-template-columns: minmax(0, 1fr) auto; }
  .values { grid-area: 2 / 1 / auto / -1; }
}
