.batch-fields, .exception-fields { display: grid; grid-template-columns: minmax(0, 1fr); gap: 0.45rem; }
.batch-fields { padding-bottom: 0.8rem; border-bottom: 1px solid var(--border); }
.exception-fields { margin-top: 0.4rem; padding-left: 0.8rem; border-left: 3px solid #f5b800; }

h3 { margin: 0; font-size: 1.05rem; }
.exception-fields h3 { font-size: 0.92rem; }
.add { justify-self: start; }

.limit { display: grid; grid-template-columns: 5.5rem minmax(0, 1fr); align-items: center; gap: 0.1rem 0.6rem; overflow-wrap: anywhere; }
.range { display: flex; align-items: center; gap: 0.5rem; overflow-wrap: normal; }
.range input { flex: 1; width: 0; }
.unfinished { grid-column: -2; }

@media (max-width: 600px) {
  .limit { grid-template-columns: minmax(0, 1fr); }
}
