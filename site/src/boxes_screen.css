.cartons {
  display: grid;
  grid-template-columns: repeat(auto-fill, minmax(min(15rem, 100%), 1fr));
  gap: 1.25rem 1.75rem;
  padding: 0 0.5rem;
  list-style: none;
}

.cartons > li { display: grid; margin: 0; padding-top: 1rem }

.carton {
  position: relative;
  display: grid;
  grid-template-rows: auto 1fr;
  gap: 0.5rem;
  padding: 0.75rem;
  border: 1px solid var(--cardboard-edge);
  border-radius: 2px 2px 6px 6px;
  background: var(--cardboard);
  color: var(--marker);
  text-decoration: none;
  transition: translate 120ms;
}

.carton:hover { translate: 0 -2px }

.side { display: flex; align-items: center; justify-content: space-between; gap: 1rem }
.numeral { font: 700 2rem / 1 var(--font-heading) }

.room {
  max-width: 40%;
  font-size: 0.75rem;
  font-weight: 600;
  line-height: 1.2;
  text-align: end;
  overflow-wrap: anywhere;
}

.sticker {
  display: grid;
  align-content: start;
  gap: 0.5rem;
  padding: 0.75rem;
  border-radius: 4px;
  background: var(--card);
  color: var(--foreground);
}

.sticker h2 { font-size: 1.125rem }
