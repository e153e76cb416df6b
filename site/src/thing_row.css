.thing { display: grid; grid-template-columns: minmax(0, 1fr); gap: 0.375rem }
.heading { width: 100%; max-width: none }
.buttons { flex: 1 0 auto; justify-content: end }
.heading, .buttons { gap: 0.25rem 0.5rem }
h3 { font: 600 1rem var(--font-sans) }

.need {
  display: grid;
  grid-template-columns: auto minmax(0, 5rem) minmax(0, 9rem) minmax(0, 12rem);
  gap: 0.5rem;
  align-items: center;
  justify-content: start;
  font-size: 0.875rem;
}

.face { width: 1.375rem; height: 1.375rem; font-size: 0.6875rem }
.when { color: var(--muted-foreground) }
.when b { display: inline-block; color: var(--foreground); font-weight: 500 }

@media (width < 30rem) {
  .need { grid-template-columns: auto 2fr 3fr 3fr }
  .when b { display: block }
}
