.headline {
  --drawing-width: min(11rem, 22vw);
  display: flex;
  align-items: center;
  justify-content: space-between;
  gap: 1rem;
  padding: 1.25rem clamp(1rem, 3vw, 2rem);
  border-radius: var(--radius);
  background: color-mix(in srgb, var(--cardboard) 50%, var(--background));
  color: var(--marker);
}

.words { display: grid; gap: 0.375rem; max-width: 44rem }
small { color: var(--primary-text); font-weight: 700; letter-spacing: 0.06em; text-transform: uppercase }
h2, p, ol { margin: 0 }
h2 { font: 700 clamp(1.375rem, 3vw, 2.25rem) / 1.15 var(--font-heading) }
p, ol { font-size: 1rem }
h2 a { color: inherit; text-decoration: none }
h2 a:hover { text-decoration: underline }
