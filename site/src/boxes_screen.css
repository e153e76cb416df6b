.cartons {
  display: grid;
  grid-template-columns: repeat(auto-fill, minmax(min(15rem, 100%), 1fr));
  gap: 1.25rem 1.75rem;
  padding: 0 0.5rem;
  list-style: none;
}

.cartons > li { display: grid; margin: 0; padding-top: 1rem }

.carton {
  position: relative;
  display: grid;
  grid-template-rows: auto 1fr;
  gap: 0.5rem;
  padding: 0.75rem;
  border: 1px solid var(--cardboard-edge);
  border-radius: 2px 2px 6px 6px;
  background: var(--cardboard);
  color: var(--marker);
  text-decoration: none;
  transition: translate 120ms;
}

.carton:hover { translate: 0 -2px }

/* An open box has its flaps up, and a sealed one has tape over its lid. */
.carton:not(.taped, .flattened)::before {
  content: "";
  position: absolute;
  inset: -1.05rem -0.6rem 100%;
  background: var(--cardboard-edge);
  clip-path: polygon(0 0, 44% 0, 50% 100%, 56% 0, 100% 0, calc(100% - 0.55rem) 100%, 0.55rem 100%);
}

.taped::before {
  content: "";
  position: absolute;
  inset: -1px calc(50% - 1.25rem) auto;
  height: 2.5rem;
  background: var(--tape);
  clip-path: polygon(0 0, 100% 0, 100% 100%, 83% 90%, 67% 100%, 50% 90%, 33% 100%, 17% 90%, 0 100%);
}

.flattened { border-style: dashed; background: var(--muted) }

.side { display: flex; align-items: center; justify-content: space-between; gap: 1rem }
.numeral { font: 700 2rem / 1 var(--font-heading) }

.room {
  max-width: 40%;
  font-size: 0.75rem;
  font-weight: 600;
  line-height: 1.2;
  text-align: end;
  overflow-wrap: anywhere;
}

.sticker {
  display: flex;
  flex-direction: column;
  gap: 0.5rem;
  padding: 0.75rem;
  border-radius: 4px;
  background: var(--card);
  color: var(--foreground);
}

.sticker h2 { font-size: 1.125rem }
.fullness { margin-top: auto }
.held { color: var(--primary-text); font-size: 0.875rem }
