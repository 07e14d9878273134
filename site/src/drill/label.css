/* A sticker is the same color in the dark. */
figure {
  container-type: inline-size;
  margin: 0.25rem 0;
  padding: 0.7rem 1.1rem 0.8rem;
  border: 1px solid #cfc8ba;
  border-radius: 10px;
  background: linear-gradient(115deg, #e9e5dc, #fbf9f4 35%, #e6e1d6 70%, #f3f0e9);
  box-shadow: 0 2px 5px #0000001f, inset 0 0 0 3px #ffffff80;
  color: #211d19;
  rotate: -0.5deg;
}

figcaption {
  display: flex;
  align-items: center;
  justify-content: space-between;
  gap: 1rem;
  margin: 0;
  color: #5c554b;
  font: 700 0.7rem var(--font-code);
  letter-spacing: 0.1em;
  text-transform: uppercase;
}

.barcode {
  flex: none;
  width: 4.5rem;
  height: 1rem;
  background:
    repeating-linear-gradient(90deg, #4a443c 0 1px, transparent 1px 4px),
    repeating-linear-gradient(90deg, #4a443c 0 2px, transparent 2px 11px);
}

/* The code is as large as will fit on one line. */
code {
  display: block;
  margin-top: 0.3rem;
  padding: 0;
  background: none;
  color: inherit;
  font: 700 min(2.9rem, 140cqi / var(--characters)) / 1.4 var(--font-code);
  letter-spacing: 0.08em;
  text-align: center;
  white-space: pre;
}

.smudge, .torn { position: relative; color: transparent; }
.smudge::after, .torn::after { content: ""; position: absolute; }

.smudge::after {
  inset: 0.08em 0.04em 0.08em -0.04em;
  border-radius: 60% 35% 55% 40% / 40% 60% 35% 65%;
  background: radial-gradient(ellipse at 45% 55%, #1d1a2c 30%, #1d1a2ca0 60%, #1d1a2c40);
  filter: blur(0.04em);
  rotate: 10deg;
}

.torn::after {
  inset: -0.1em 0.04em -0.1em -0.04em;
  background: repeating-linear-gradient(100deg, #b8946a 0 3px, #c7a67d 3px 7px);
  clip-path: polygon(
    3% 12%, 17% 2%, 29% 11%, 46% 0, 61% 9%, 78% 3%, 97% 10%, 94% 32%, 100% 51%, 95% 70%, 98% 93%,
    80% 88%, 66% 100%, 49% 90%, 31% 98%, 16% 89%, 1% 95%, 5% 71%, 0 52%, 6% 33%
  );
}
