.standing { font-size: 0.82rem; white-space: nowrap; }

.pip { display: inline-block; flex: none; width: 0.75rem; height: 0.75rem; border-radius: 3px; }
.pip-untried { background: color-mix(in srgb, var(--foreground) 13%, transparent); }
.pip-missed { box-shadow: inset 0 0 0 2px var(--wrong); }
.pip-mending { background: linear-gradient(90deg, #d99a00 50%, transparent 50%); box-shadow: inset 0 0 0 2px #d99a00; }
.pip-passed { background: var(--right); }

.meter { display: flex; gap: 3px; }
.meter .pip { flex: 1; width: auto; height: 0.6rem; transition: background 300ms; }
.crowded { gap: 0; }
.crowded .pip { border-radius: 0; }
