.labels { display: grid; grid-template-columns: repeat(auto-fill, minmax(min(19rem, 100%), 1fr)); gap: 1rem }

.box-label {
  display: grid;
  align-content: start;
  gap: 0.75rem;
  padding: 1.25rem;
  border: 2px dashed var(--input);
  background: var(--card);
  break-inside: avoid;
}

.top { display: flex; align-items: center; gap: 1rem; padding-bottom: 0.75rem; border-bottom: 3px solid }
.numeral { font: 700 4.5rem / 1 var(--font-heading) }
.room { font-size: 1.5rem; font-weight: 800; line-height: 1.2; text-transform: uppercase }
h2, p { margin: 0 }

@media print {
  .screen-only { display: none }
}
