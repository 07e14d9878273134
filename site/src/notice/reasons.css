p { max-width: none; margin: 0; }
ul { display: flex; flex-wrap: wrap; gap: 0.35rem; margin: 0; padding: 0; list-style: none; }

li {
  display: grid;
  min-width: 6.5rem;
  margin: 0;
  padding: 0.3rem 0.6rem;
  border-top: 3px solid var(--tone);
  border-radius: 4px;
  background: var(--wash);
  font-size: 0.82rem;
  line-height: 1.35;
}

code { padding: 0; background: none; font: 700 1.05rem var(--font-code); }
strong { color: var(--tone); }
