.holdup {
  display: grid;
  gap: 0.75rem;
  padding: 1rem;
  border: 1px solid var(--border);
  border-radius: var(--radius);
  background: var(--card);
}

.heading { gap: 0.375rem 1rem }
h3 { margin: 0; flex: 1 1 16rem; font: 400 1rem / 1.4 var(--font-sans) }
h3 a { font-weight: 600 }

.advice {
  display: flex;
  flex-wrap: wrap;
  align-items: center;
  gap: 0.5rem 1rem;
  padding: 0.625rem 0.75rem;
  border-radius: 6px;
  background: var(--muted);
}

.advice > p { display: grid; flex: 1 1 10rem; margin: 0 }
.advice small { color: var(--muted-foreground) }
.deed { flex: 0 0 5.5rem }
button.deed { border: 1px solid var(--primary); background: var(--card); color: var(--primary-text) }
button.deed:hover { background: var(--selected) }

/* On a phone, the button goes below the advice, to leave the card's width for the words. */
@media (width < 40rem) {
  .advice { column-gap: 0.5rem }
  .advice > p { flex-basis: 7rem }
  .advice > p:first-child, .deed { flex-basis: 100% }
}
