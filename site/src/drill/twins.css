ul { display: grid; gap: 3px; margin: 0; padding: 0; list-style: none; }

li {
  display: flex;
  flex-wrap: wrap;
  align-items: center;
  justify-content: space-between;
  gap: 0 0.75rem;
  margin: 0;
  padding: 0.4rem 0.8rem;
  border-left: 4px solid var(--tone);
  border-radius: 4px;
  background: var(--wash);
}

code { padding: 0; background: none; font: 600 clamp(0.95rem, 3.6vw, 1.4rem) var(--font-code); overflow-wrap: anywhere; }
mark { padding: 0; border-radius: 2px; background: var(--tone); color: var(--paper); }
strong { color: var(--tone); }
