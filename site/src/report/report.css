.nobody { justify-items: center; padding-block: 3.5rem; text-align: center; }
.nobody > :global(svg) { width: 2.5rem; height: 2.5rem; color: var(--covered); }
.nobody p { color: var(--muted-foreground); }

.totals { display: grid; grid-template-columns: repeat(auto-fit, minmax(9rem, 1fr)); gap: 1rem; margin: 0 0 1rem; }
.totals .panel { gap: 0.2rem; padding-block: 0.9rem; }
.totals dd { font: 700 2.4rem/1 var(--font-serif); font-variant-numeric: lining-nums; }
.total-ready dd { color: var(--right); }
.total-on_hold dd { color: var(--wrong); }

.agent { display: inline-flex; align-items: center; gap: 0.5rem; color: inherit; text-decoration: none; }

.last-call { font-size: 0.82rem; font-variant-numeric: tabular-nums; white-space: nowrap; }

/* This leaves room for all of the sample's topics on a laptop. */
@media (min-width: 900px) {
  .panel :global(:is(th, td):not(.card-top)) { padding-inline: 0.35rem; }
}

.heat {
  display: inline-block;
  min-width: 3.6rem;
  padding: 0.4rem 0;
  border-radius: 5px;
  background: var(--muted);
  font-weight: 600;
  font-variant-numeric: tabular-nums;
  text-align: center;
}

.heat.tried { background: color-mix(in srgb, var(--right) 14%, var(--paper)); color: var(--right); }
.heat.slip { background: color-mix(in srgb, #f5b800 30%, var(--paper)); color: var(--foreground); }
.heat.habit { background: var(--wrong); color: var(--paper); }

.meaning-title { margin: 2rem 0 0.6rem; }
.meaning h3 { margin: 0 0 0.2rem; font-size: 1.1rem; }
.meaning p { margin: 0; color: var(--muted-foreground); }
