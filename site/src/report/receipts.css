.receipts { gap: 0.5rem; margin-bottom: 1rem; }
ul { padding: 0; list-style: none; }
li { display: flex; flex-wrap: wrap; gap: 0 1rem; margin: 0; padding: 0.4rem 0; border-top: 1px solid var(--border); overflow-wrap: anywhere; }
.file { flex: 0 1 20rem; }
.outcome { flex: 1 1 20rem; }
.trouble { color: var(--wrong); font-weight: 700; }
